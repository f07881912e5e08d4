// Mornings whose songs several features' scenes share.
import ../../share/bearing { Degrees }
import ../mornings { Details }
import ../set_aside { BearingId }
import ./hearings { heard }
import ./team { Team }
import ./test_morning { TestMorning, morning_on }

// Worked out by hand:
// - From 05:40 to 05:42, all three hear one group. West and East cross at (200, 200). North is 4°
//   out, so it crosses West at (170, 170) and East at (174, 226). All three are supported.
// - At 06:10, West and East cross at (0, 400), and North faces away.
// - At 06:30 and 06:33, West and East would cross, but they're three minutes apart.
// - At 07:00, West and East are only 10° from parallel.
pub fn closed_morning(team: Team) -> TestMorning {
  morning = TestMorning(team)
  for bearing in [heard(540, 45, "duet"), heard(610, 0), heard(630, 45), heard(700, 5)] {
    morning.report(team.ann, bearing)
  }

  for bearing in [heard(541, 315), heard(610, 315), heard(633, 315), heard(700, 355)] {
    morning.report(team.bo, bearing)
  }

  for bearing in [heard(542, 184), heard(611, 90)] { morning.report(team.cy, bearing) }
  morning.close()
  morning
}

// When a song began, and its bearings from West, East and North.
pub type Sung = (Int, Degrees, Degrees, Degrees)

// Scenes start on March 1, 2027, so a later day of that March couldn't take songs yet.
pub fn last_march(day: Int) -> Details { morning_on("2026-03-{day.zero_pad(2)}", "Maromizaha") }

// A new morning that has these songs and the posts of `earlier`, and is still open.
pub fn listen_on(earlier: TestMorning, day: Int, songs: [Sung]) -> TestMorning {
  team = earlier.team
  id = team.leader.send(Server.mornings.plan(last_march(day), earlier.id))
  morning = TestMorning { team, id }
  for (began, west, east, north) in songs {
    morning.report(team.ann, heard(began, west))
    morning.report(team.bo, heard(began, east))
    morning.report(team.cy, heard(began, north))
  }

  morning
}

pub fn from_north(morning: TestMorning, degrees: Degrees) -> BearingId {
  song =
    morning.bearings_of(morning.team.cy).first_where(it => it.bearing.degrees == degrees) else never
  BearingId { morning_id: morning.id, post_id: morning.post("North").id, id: song.id }
}
