// The ticket's cases, and the order in which mornings are merged.
import calls { Edit, Seen }
import time
import server/scenarios
import ../share/bearing { Degrees, heard }
import ./main { play }
import ./mornings { Details }
import ./named_groups { GroupDetails, group_at }
import ./set_aside { BearingId }
import ./surveys { SurveyDetails, SurveyOverview }
import ./team { Team }

with scenarios

// When a song began, and its bearings from West, East and North.
pub type Sung = (Int, Degrees, Degrees, Degrees)

const first_songs: List<Sung> = [(540, 45, 315, 180), (640, 45, 315, 180)]
const second_songs: List<Sung> = [(550, 46, 337, 163), (610, 63, 49, 109)]

fn on_march(day: Int) -> Details {
  Details { date: time.Date { year: 2026, month: 3, day }, site: "Maromizaha" }
}

// The same team, in a new morning that's still open.
pub fn listen_on(team: Team, day: Int, songs: [Sung]) -> Team {
  morning_id = team.leader.send(Server.mornings.plan(on_march(day), team.morning_id))
  morning = Team { ..team, morning_id }
  for (began, west, east, north) in songs {
    morning.report(team.ann, heard(began, west))
    morning.report(team.bo, heard(began, east))
    morning.report(team.cy, heard(began, north))
  }

  morning
}

pub fn from_north(morning: Team, degrees: Degrees) -> BearingId {
  song = morning.bearings_of(morning.cy).first_where(it => it.bearing.degrees == degrees) else never
  BearingId { morning_id: morning.morning_id, post_id: morning.post("North").id, id: song.id }
}

pub data Surveyed { team: Team, id: Text, mornings: List<Team> }

pub fn survey_of(team: Team, mornings: [Team]) -> Surveyed {
  details = SurveyDetails { name: "March", morning_ids: mornings.map(it => it.morning_id) }
  Surveyed { team, id: team.leader.send(Server.surveys.create(details)), mornings }
}

fn three_open_mornings(team: Team) -> List<Team> {
  [listen_on(team, 1, first_songs), listen_on(team, 2, second_songs), listen_on(team, 3, [])]
}

// March 1 has a likely group at (200, 200), with two songs. March 2 has one at (290, 280) and one
// at (816, 388), and March 3 has none.
pub fn march_survey() -> Surveyed {
  team = Team()
  mornings = three_open_mornings(team)
  for morning in mornings { morning.close() }
  survey_of(team, mornings)
}

pub fn Surveyed.overview(self) -> SurveyOverview { @team.leader.send(Server.surveys.overview(@id)) }

fn Surveyed.results(self) -> SurveyResults { @team.leader.send(Server.survey_results.of(@id)) }

// Each group's line ends with the day and the number of each likely group that joined it.
fn Surveyed.lines(self) -> List<Text> {
  @results().groups.map(group => {
    joined = group.joined.map(it => " {it.date.day}#{it.number}").join("")
    "{group.name} ({group.point.east}, {group.point.north}) {group.status.name} {group.song_count}{joined}"
  })
}

pub fn Surveyed.change(self, change: fn(edit SurveyDetails)) {
  before = @overview().details
  var after = copy before
  change(edit after)
  _ = @team.leader.send(Server.surveys.change(@id, Edit.of(before, after)))
}

pub fn Surveyed.add(self, morning: Team) {
  @change(it => { it.morning_ids = it.morning_ids + [morning.morning_id] })
}

pub fn Surveyed.enter(self, details: GroupDetails) {
  @team.leader.send(Server.named_groups.add(@id, details))
}

// Renames or moves its first named group.
pub fn Surveyed.replace_named(self, details: GroupDetails) {
  group = copy @overview().named_groups[0]
  _ = @team.leader.send(Server.named_groups.change(@id, group.id, Edit.of(group.details, details)))
}

const two_groups: List<Text> = [
  "Unnamed 1 (230, 227) confirmed 3 1#1 2#1",
  "Unnamed 2 (816, 388) heard_once 1 2#2",
]

test "there are two groups, whatever order the mornings were added or closed in" {
  (adding, closing) = (each([0, 1, 2], [2, 1, 0]), each([0, 1, 2], [1, 2, 0]))
  play(() => {
    team = Team()
    mornings = three_open_mornings(team)
    survey = survey_of(team, adding.map(i => mornings[i]))
    for i in closing { mornings[i].close() }
    expect survey.lines() == two_groups
    expect survey.results().posts.map(it => it.name) == ["West", "East", "North"]
  })
}

test "a reach of 120 m gives the same, and 119 m gives three groups" {
  play(() => {
    survey = march_survey()
    survey.change(it => { it.reach = 120 })
    expect survey.lines() == two_groups
    survey.change(it => { it.reach = 119 })
    expect survey.lines() == [
      "Unnamed 1 (200, 200) heard_once 2 1#1",
      "Unnamed 2 (290, 280) heard_once 1 2#1",
      "Unnamed 3 (816, 388) heard_once 1 2#2",
    ]
  })
}

test "a named group stays put, and comes before a nearer unnamed one" {
  play(() => {
    survey = march_survey()
    survey.enter(group_at("Ridge", 500, 200))
    expect survey.lines()
      == ["Ridge (500, 200) confirmed 3 1#1 2#1", "Unnamed 1 (816, 388) heard_once 1 2#2"]

    survey.replace_named(group_at("Ridge", 501, 200))
    expect survey.lines() == [
      "Ridge (501, 200) heard_once 1 2#1",
      "Unnamed 1 (200, 200) heard_once 2 1#1",
      "Unnamed 2 (816, 388) heard_once 1 2#2",
    ]
  })
}

test "a tie goes to the named group that was entered first" {
  play(() => {
    survey = march_survey()
    survey.enter(group_at("Stream", 200, 100))
    survey.enter(group_at("Fig", 100, 200))
    expect survey.lines() == [
      "Stream (200, 100) confirmed 3 1#1 2#1",
      "Fig (100, 200) not_heard 0",
      "Unnamed 1 (816, 388) heard_once 1 2#2",
    ]
  })
}

test "a survey follows a bearing that's set aside or restored, and a corrected date" {
  play(() => {
    survey = march_survey()
    (leader, second) = (survey.team.leader, survey.mornings[1])
    bearing = from_north(second, 163)
    leader.send(Server.set_aside.add(bearing, "An echo"))
    expect survey.lines()
      == ["Unnamed 1 (200, 200) heard_once 2 1#1", "Unnamed 2 (816, 388) heard_once 1 2#1"]

    leader.send(Server.set_aside.restore(bearing))
    _ = leader.send(Server.mornings.change(second.morning_id, Edit.of(on_march(2), on_march(1))))
    expect survey.lines()
      == ["Unnamed 1 (230, 227) heard_once 3 1#1 1#1", "Unnamed 2 (816, 388) heard_once 1 1#2"]
  })
}

test "an open morning adds nothing until it's closed, and a survey changes no morning" {
  play(() => {
    survey = march_survey()
    (leader, fourth) = (survey.team.leader, listen_on(survey.team, 4, [(540, 63, 49, 109)]))
    survey.add(fourth)
    expect survey.lines() == two_groups
    fourth.close()
    expect survey.lines() == [two_groups[0], "Unnamed 2 (816, 388) confirmed 2 2#2 4#1"]

    (before, silent) = (survey.overview().details, listen_on(survey.team, 5, []))
    survey.add(silent)
    leader.send(Server.mornings.delete(silent.morning_id, Seen.of(on_march(5))))
    expect survey.overview().details == before

    closed = survey.mornings + [fourth]
    were = closed.map(it => (it.overview(), leader.send(Server.results.of(it.morning_id))))
    survey.enter(group_at("Ridge", 500, 200))
    leader.send(Server.surveys.delete(survey.id, Seen.of(before)))
    expect closed.map(it => (it.overview(), leader.send(Server.results.of(it.morning_id)))) == were
    expect closed.all(it => it.overview().corrected_at is none)
  })
}

test "two likely groups from one morning can merge, and that morning still lists both" {
  play(() => {
    team = Team()
    morning = listen_on(team, 1, [(540, 45, 315, 180), (640, 24, 336, 180)])
    morning.close()
    expect survey_of(team, [morning]).lines() == ["Unnamed 1 (200, 325) heard_once 2 1#1 1#2"]
    expect team.leader.send(Server.results.of(morning.morning_id)).groups.map(it => it.point)
      == [Point { east: 200, north: 200 }, Point { east: 200, north: 449 }]
  })
}

test "mornings of one date go in the order that they were closed, and not planned or added" {
  play(() => {
    team = Team()
    (near, far) = (listen_on(team, 1, first_songs), listen_on(team, 1, [(610, 63, 49, 109)]))
    survey = survey_of(team, [near, far])
    far.close()
    near.close()
    expect survey.lines()
      == ["Unnamed 1 (816, 388) heard_once 1 1#1", "Unnamed 2 (200, 200) heard_once 2 1#1"]
    expect survey.results().groups.map(it => it.joined[0].morning_id)
      == [far.morning_id, near.morning_id]
  })
}

test "a survey with no closed morning has only its named groups, and no posts" {
  play(() => {
    team = Team()
    survey = survey_of(team, [listen_on(team, 1, first_songs)])
    survey.enter(group_at("Ridge", 200, 200))
    expect survey.lines() == ["Ridge (200, 200) not_heard 0"] and survey.results().posts.is_empty()
  })
}
