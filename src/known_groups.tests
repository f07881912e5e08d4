import calls { Edit, Seen }
import server/scenarios
import ./helpers/sample_mornings { from_north }
import ./helpers/test_morning { TestMorning, post_at }
import ./helpers/test_survey { TestSurvey, group_at, march_survey, survey_of }
import ./main { play }
import ./mornings { Details }
import ./posts
import ./set_aside

with scenarios

fn surveys_of(morning: TestMorning) -> List<MorningSurvey> {
  morning.team.leader.send(Server.known_groups.surveys_with(morning.id))
}

fn known_in(survey: TestSurvey, morning: TestMorning) -> KnownGroups {
  morning.team.leader.send(Server.known_groups.in_survey(survey.id, morning.id))
}

fn lines(survey: TestSurvey, morning: TestMorning) -> List<Text> {
  known_in(survey, morning).groups.map(it => "{it.likely.number}: {it.name} {it.status.name}")
}

test "a morning's surveys come newest first, and each has just that morning's likely groups" {
  play(() => {
    march = march_survey()
    [first, second, silent] = march.mornings else never
    later = survey_of(march.team, [second])
    expect surveys_of(second).map(it => it.id) == [later.id, march.id]
    expect surveys_of(first).map(it => it.id) == [march.id]
    expect surveys_of(march.listen_on(4, [])).is_empty()

    expect lines(march, first) == ["1: Unnamed 1 confirmed"]
    expect lines(march, second) == ["1: Unnamed 1 confirmed", "2: Unnamed 2 heard_once"]
    expect lines(later, second) == ["1: Unnamed 1 heard_once", "2: Unnamed 2 heard_once"]
    expect lines(march, silent).is_empty() and lines(later, first).is_empty()
  })
}

// The clock is set back first, which gives all the corrections the same time.
test "a survey's sources change with everything that can change its groups" {
  play(() => {
    survey = march_survey()
    (leader, first, second) = (survey.team.leader, survey.mornings[0], survey.mornings[1])
    fourth = survey.listen_on(4, [(540, 63, 49, 109)])
    survey.add(fourth)
    (details, west) = (first.overview().details, first.post("West"))
    (turned, moved) =
      (Details { ..details, declination: 9 }, post_at("West", 9, 0, west.details.listener_id))
    redated = Details { ..turned, date: second.overview().details.date }

    var seen: List<Sources> = [surveys_of(second)[0].sources]
    scenarios.move_clock(-30s)
    for step in 0..10 {
      match step {
        0 => survey.change(it => { it.reach = 119 })
        1 => survey.enter(group_at("Ridge", 500, 200))
        2 => survey.replace_named(group_at("Ridge", 501, 200))
        3 => survey.replace_named(group_at("Fig", 501, 200))
        4 => fourth.close()
        5 => {
          _ = leader.send(Server.mornings.change(first.id, Edit.of(details, turned)))
        }
        6 => {
          _ = leader.send(Server.mornings.change(first.id, Edit.of(turned, redated)))
        }
        7 => {
          _ = leader.send(Server.posts.change(first.id, west.id, Edit.of(west.details, moved)))
        }
        8 => leader.send(Server.set_aside.add(from_north(second, 163), "An echo"))
        else => survey.change(it => { it.morning_ids = [second.id] })
      }

      now = copy surveys_of(second)[0].sources
      expect not seen.has(now) and known_in(survey, second).sources == now
      seen.push(now)
    }

    expect first.overview().corrected_at == second.overview().corrected_at
  })
}
