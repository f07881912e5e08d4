// How a survey merges its mornings' likely groups, and in what order.
import calls { Edit, Seen }
import server/scenarios
import ../share/units { Point }
import ./helpers/sample_mornings { from_north, last_march, listen_on }
import ./helpers/team { Team }
import ./helpers/test_morning { TestMorning }
import ./helpers/test_survey {
  TestSurvey, first_songs, group_at, march_survey, survey_of, three_open_mornings,
}
import ./main { play }
import ./mornings
import ./set_aside
import ./surveys

with scenarios

fn results_of(survey: TestSurvey) -> SurveyResults {
  survey.team.leader.send(Server.survey_results.of(survey.id))
}

// Each group's line ends with the day and the number of each likely group that joined it.
fn lines(survey: TestSurvey) -> List<Text> {
  results_of(survey).groups.map(group => {
    joined = group.joined.map(it => " {it.date.day}#{it.number}").join("")
    "{group.name} ({group.point.east}, {group.point.north}) {group.status.name} {group.song_count}{joined}"
  })
}

const two_groups: List<Text> = [
  "Unnamed 1 (230, 227) confirmed 3 1#1 2#1",
  "Unnamed 2 (816, 388) heard_once 1 2#2",
]

test "there are two groups, whatever order the mornings were added or closed in" {
  (adding, closing) = (each([0, 1, 2], [2, 1, 0]), each([0, 1, 2], [1, 2, 0]))
  play(() => {
    team = Team()
    mornings = three_open_mornings(team)
    survey = survey_of(team, adding.map(i => mornings[i]))
    for i in closing { mornings[i].close() }
    expect lines(survey) == two_groups
    expect results_of(survey).posts.map(it => it.name) == ["West", "East", "North"]
  })
}

test "a reach of 120 m gives the same, and 119 m gives three groups" {
  play(() => {
    survey = march_survey()
    survey.change(it => { it.reach = 120 })
    expect lines(survey) == two_groups
    survey.change(it => { it.reach = 119 })
    expect lines(survey) == [
      "Unnamed 1 (200, 200) heard_once 2 1#1",
      "Unnamed 2 (290, 280) heard_once 1 2#1",
      "Unnamed 3 (816, 388) heard_once 1 2#2",
    ]
  })
}

test "a named group stays put, and comes before a nearer unnamed one" {
  play(() => {
    survey = march_survey()
    survey.enter(group_at("Ridge", 500, 200))
    expect lines(survey)
      == ["Ridge (500, 200) confirmed 3 1#1 2#1", "Unnamed 1 (816, 388) heard_once 1 2#2"]

    survey.replace_named(group_at("Ridge", 501, 200))
    expect lines(survey) == [
      "Ridge (501, 200) heard_once 1 2#1",
      "Unnamed 1 (200, 200) heard_once 2 1#1",
      "Unnamed 2 (816, 388) heard_once 1 2#2",
    ]
  })
}

test "a tie goes to the named group that was entered first" {
  play(() => {
    survey = march_survey()
    survey.enter(group_at("Stream", 200, 100))
    survey.enter(group_at("Fig", 100, 200))
    expect lines(survey) == [
      "Stream (200, 100) confirmed 3 1#1 2#1",
      "Fig (100, 200) not_heard 0",
      "Unnamed 1 (816, 388) heard_once 1 2#2",
    ]
  })
}

test "a survey follows a bearing that's set aside or restored, and a corrected date" {
  play(() => {
    survey = march_survey()
    (leader, second) = (survey.team.leader, survey.mornings[1])
    bearing = from_north(second, 163)
    leader.send(Server.set_aside.add(bearing, "An echo"))
    expect lines(survey)
      == ["Unnamed 1 (200, 200) heard_once 2 1#1", "Unnamed 2 (816, 388) heard_once 1 2#1"]

    leader.send(Server.set_aside.restore(bearing))
    _ = leader.send(Server.mornings.change(second.id, Edit.of(last_march(2), last_march(1))))
    expect lines(survey)
      == ["Unnamed 1 (230, 227) heard_once 3 1#1 1#1", "Unnamed 2 (816, 388) heard_once 1 1#2"]
  })
}

test "an open morning adds nothing until it's closed, and a survey changes no morning" {
  play(() => {
    survey = march_survey()
    (leader, fourth) = (survey.team.leader, survey.listen_on(4, [(540, 63, 49, 109)]))
    survey.add(fourth)
    expect lines(survey) == two_groups
    fourth.close()
    expect lines(survey) == [two_groups[0], "Unnamed 2 (816, 388) confirmed 2 2#2 4#1"]

    (before, silent) = (survey.overview().details, survey.listen_on(5, []))
    survey.add(silent)
    leader.send(Server.mornings.delete(silent.id, Seen.of(last_march(5))))
    expect survey.overview().details == before

    closed = survey.mornings + [fourth]
    were = closed.map(it => (it.overview(), leader.send(Server.results.of(it.id))))
    survey.enter(group_at("Ridge", 500, 200))
    leader.send(Server.surveys.delete(survey.id, Seen.of(before)))
    expect closed.map(it => (it.overview(), leader.send(Server.results.of(it.id)))) == were
    expect closed.all(it => it.overview().corrected_at is none)
  })
}

test "two likely groups from one morning can merge, and that morning still lists both" {
  play(() => {
    team = Team()
    morning = listen_on(TestMorning(team), 1, [(540, 45, 315, 180), (640, 24, 336, 180)])
    morning.close()
    expect lines(survey_of(team, [morning])) == ["Unnamed 1 (200, 325) heard_once 2 1#1 1#2"]
    expect team.leader.send(Server.results.of(morning.id)).groups.map(it => it.point)
      == [Point { east: 200, north: 200 }, Point { east: 200, north: 449 }]
  })
}

test "mornings of one date go in the order that they were closed, and not planned or added" {
  play(() => {
    team = Team()
    today = TestMorning(team)
    (near, far) = (listen_on(today, 1, first_songs), listen_on(today, 1, [(610, 63, 49, 109)]))
    survey = survey_of(team, [near, far])
    far.close()
    near.close()
    expect lines(survey)
      == ["Unnamed 1 (816, 388) heard_once 1 1#1", "Unnamed 2 (200, 200) heard_once 2 1#1"]
    expect results_of(survey).groups.map(it => it.joined[0].morning_id) == [far.id, near.id]
  })
}

test "a survey with no closed morning has only its named groups, and no posts" {
  play(() => {
    team = Team()
    survey = survey_of(team, [listen_on(TestMorning(team), 1, first_songs)])
    survey.enter(group_at("Ridge", 200, 200))
    expect lines(survey) == ["Ridge (200, 200) not_heard 0"] and results_of(survey).posts.is_empty()
  })
}
