// While a form is being sent, Stet refuses its typing in words. This does the same for its taps.
//
// Each form sets its own `is_sending` around its call. Only a form's own handler can send it, and
// the calls that Stet lists as `pending` may be those of a form that has since been closed.
import widgets/toasts

pub fn take_tap(is_sending: Bool, enter: fn()) {
  if is_sending { refuse_tap() } else { enter() }
}

// Stet drops a busy form's clicks without a word, so this also listens to what leads to one.
pub view TapButton(is_sending: Bool, on.tap, children: view(), ...button) {
  fn press() {
    take_tap(is_sending, () => {})
  }

  <button
    type="button"
    on.pointerup={press()}
    on.keyup={if event.key is "Enter" | " " { press() }}
    on.click={take_tap(is_sending, () => on.tap())}
    ...
  >
    children()
  </button>
}

// A listener may not look at the screen for a while, so the words stay until they're dismissed.
action refuse_tap() {
  restart if running

  message = "The form was busy, so it didn't take your tap."
  _ = await toasts.show_with_button(message, "OK", kind: :warning, duration: 0s)
}
