// A chorus is a run of songs with no gap of over two minutes. No crossing joins two choruses, so
// the map can show them one at a time.
import ../../share/thresholds { max_minutes_apart }
import ../../share/units { Minute }
import ./words

pub data Chorus { key from: Minute, to: Minute }

pub const whole_morning = Chorus { from: 0, to: 24 * 60 - 1 }

pub fn Chorus.has(self, minute: Minute) -> Bool { @from <= minute <= @to }

pub fn Chorus.label(self) -> Text {
  if @from == @to { words.clock(@from) } else { "{words.clock(@from)}–{words.clock(@to)}" }
}

pub fn find_choruses(minutes: [Minute]) -> List<Chorus> {
  var found = List<Chorus>()
  for minute in minutes.sorted() {
    if found.last() is some(latest) and minute - latest.to <= max_minutes_apart {
      found[found.size - 1].to = minute
    } else {
      found.push(Chorus { from: minute, to: minute })
    }
  }

  found
}

expect find_choruses([347, 340, 342, 344, 344]).map(it => it.label()) == ["05:40–05:44", "05:47"]
expect find_choruses([]).is_empty()
