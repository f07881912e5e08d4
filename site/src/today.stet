// The date where the person is. It keeps up in a page that's left open overnight.
import locale

pub var date = locale.local_date(Clock.now())

task follow_the_clock {
  loop {
    await sleep(1m)
    @date = locale.local_date(Clock.now())
  }
}
