import tasks
import server/scenarios { Reply, kill, start }
import ./helpers/team { Team }
import ./helpers/test_morning { TestMorning, morning_details }
import ./main { play }
import ./mornings
import ./people { invited }
import ./survey_results

with scenarios

fn plan(team: Team) -> Text {
  team.leader.send(Server.mornings.plan(morning_details("Mantadia")))
}

fn listed(team: Team) -> List<SurveyDetails> {
  team.leader.send(Server.surveys.list()).map(it => it.details)
}

test "any leader can change and delete a survey, which outlasts a restart" {
  play(() => {
    (team, (other, _)) = (Team(), invited("lea", :leader))
    morning = TestMorning(team)
    (march, april) = (SurveyDetails { name: "March" }, SurveyDetails { name: "April" })
    id = team.leader.send(Server.surveys.create(march))
    _ = team.leader.send(Server.surveys.create(april))
    expect listed(team) == [april, march] and listed(team)[1].reach == 300

    changed = SurveyDetails { name: "Spring", reach: 120, morning_ids: [morning.id] }
    _ = other.send(Server.surveys.change(id, Edit.of(march, changed)))
    kill()
    start([])
    expect other.send(Server.surveys.overview(id)).details == changed

    // These two come from a screen that's out of date.
    expect team.leader.send(Server.surveys.change(id, Edit.of(march, april))) fails _
    expect team.leader.send(Server.surveys.delete(id, Seen.of(march))) fails _
    other.send(Server.surveys.delete(id, Seen.of(changed)))
    expect listed(team) == [april]
    expect other.send(Server.surveys.overview(id)) fails e and e.kind is :not_found
  })
}

// The page's types don't let these be sent, so this writes the request by hand.
fn create_unchecked(team: Team, name: Str, reach: Int, morning_ids: [Text]) -> Reply {
  ids = morning_ids.map(id => "\"{id}\"").join(",")
  details = "\{\"name\":\"{name}\",\"reach\":{reach},\"morning_ids\":[{ids}]}"
  team.leader.post("/_calls/surveys/create", "\{\"details\":{details}}")
}

test "a survey that's outside its limits is refused with a reason, and isn't saved" {
  play(() => {
    team = Team()
    ids = List.filled_by(11, _ => plan(team))
    refusals = [
      (create_unchecked(team, "March", 300, ids), "Choose up to 10 different mornings."),
      (create_unchecked(team, "March", 300, [ids[0], ids[0]]), "10 different mornings"),
      (create_unchecked(team, "March", 300, ["none"]), "That morning has been deleted."),
      (create_unchecked(team, "March", 49, []), "from 50 to 1,000"),
      (create_unchecked(team, "March", 1001, []), "from 50 to 1,000"),
      (create_unchecked(team, "é".repeat(61), 300, []), "in up to 60 characters"),
      (create_unchecked(team, " ", 300, []), "Name the survey"),
    ]

    for (reply, reason) in refusals { expect reply.status() >= 400 and reply.contains(reason) }
    expect listed(team).is_empty()
    for reach in [50, 1000] {
      expect create_unchecked(team, "é".repeat(60), reach, ids[..10]).status() == 200
    }
  })
}

test "a morning that's deleted leaves each of its surveys" {
  play(() => {
    team = Team()
    morning = TestMorning(team)
    (kept, deleted) = (morning.id, plan(team))
    choices: List<MorningIds> = [[deleted, kept], [kept], [deleted]]
    for morning_ids in choices {
      _ = team.leader.send(Server.surveys.create(SurveyDetails { name: "March", morning_ids }))
    }

    team.leader.send(Server.mornings.delete(deleted, Seen.of(morning_details("Mantadia"))))
    expect listed(team).map(it => it.morning_ids.join(" ")) == ["", kept, kept]
  })
}

test "a morning that's deleted while it's being added is in no survey afterward" {
  play(() => {
    team = Team()
    (morning_id, empty) = (plan(team), SurveyDetails { name: "March" })
    id = team.leader.send(Server.surveys.create(empty))
    filled = SurveyDetails { name: "March", morning_ids: [morning_id] }
    simulate(only: [], () => {
      replies = tasks.map_index(3, n => match n {
        0 => team.leader.post_call(Server.surveys.change(id, Edit.of(empty, filled)))
        1 => team.leader.post_call(Server.surveys.create(filled))
        else => team.leader.post_call(
          Server.mornings.delete(morning_id, Seen.of(morning_details("Mantadia")))
        )
      })

      expect replies[2].status() == 200
      expect replies.all(it => it.status() == 200 or it.contains("That morning has been deleted."))
      expect listed(team).all(it => it == empty)
    })
  })
}

test "a listener can't list, open or change a survey, even with a post in all of its mornings" {
  play(() => {
    team = Team()
    morning = TestMorning(team)
    morning.close()
    details = SurveyDetails { name: "March", morning_ids: [morning.id] }
    id = team.leader.send(Server.surveys.create(details))
    replies = [
      team.ann.post_call(Server.surveys.list()),
      team.ann.post_call(Server.surveys.overview(id)),
      team.ann.post_call(Server.survey_results.of(id)),
      team.ann.post_call(Server.surveys.create(details)),
      team.ann.post_call(Server.surveys.change(id, Edit.of(details, SurveyDetails {
        name: "Mine",
      }))),
      team.ann.post_call(Server.surveys.delete(id, Seen.of(details))),
    ]

    expect replies.all(it => it.status() == 403) and listed(team) == [details]
  })
}
