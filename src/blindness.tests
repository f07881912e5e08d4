// Each scene is played twice, changing only what Ann does, and fails if any route then sends
// someone else something different. Unlike the proofs, this covers mutations, ids and new queries.
import calls { Edit, Seen }
import server/scenarios { Reply, TestClient, anonymous }
import server/two_worlds
import ../share/bearing { Bearing }
import ./account { joined }
import ./bearings { OwnBearing }
import ./helpers/hearings { heard }
import ./helpers/outsiders { use_accounts }
import ./helpers/team { Team }
import ./helpers/test_morning { TestMorning, post_at }
import ./helpers/test_survey { survey_of }
import ./known_groups
import ./main { play }
import ./people { id_of }
import ./set_aside { BearingId }

with scenarios

type Secret = what_she_reported | a_correction | which_she_withdrew

test "nobody else can tell what a listener's bearings say, even a leader who has a post" {
  set_time_limit(5m)
  secret = each(Secret.what_she_reported, :a_correction, :which_she_withdrew)
  two_worlds.run(play, worlds => {
    team = Team()
    (morning, stranger) = (busy_morning(team), joined("mal"))
    [later, earlier] = morning.bearings_of(team.ann) else panic("she has reported two")
    outsiders = [copy team.bo, copy team.leader, copy stranger, anonymous()]
    _ = match secret {
      :what_she_reported => worlds.secretly_either(
        owner: team.ann,
        outsiders: outsiders,
        () => report(morning, team.ann, heard(540, 45, "close")),
        () => report(morning, team.ann, heard(615, 200, "faint")),
      )
      :a_correction => worlds.secretly(
        owner: team.ann,
        outsiders: outsiders,
        () => correct(morning, team.ann, later, heard(540, 45, "close")),
      )
      :which_she_withdrew => worlds.secretly_either(
        owner: team.ann,
        outsiders: outsiders,
        () => withdraw(morning, team.ann, later),
        () => withdraw(morning, team.ann, earlier),
      )
    }

    for outsider in outsiders { guess(morning, outsider, later) }
    use_accounts(team.leader, outsiders)
  })
}

test "another listener can't tell how many songs a post has" {
  set_time_limit(5m)
  is_withdrawal = each(false, true)
  two_worlds.run(play, worlds => {
    team = Team()
    (morning, stranger) = (busy_morning(team), joined("mal"))
    later = copy morning.bearings_of(team.ann)[0]
    outsiders = [copy team.bo, copy stranger, anonymous()]
    _ = worlds.secretly(owner: team.ann, outsiders: outsiders, () => {
      if is_withdrawal {
        withdraw(morning, team.ann, later)
      } else {
        report(morning, team.ann, heard(540, 45, "close"))
      }
    })

    for outsider in outsiders { guess(morning, outsider, later) }
    use_accounts(team.leader, outsiders)
  })
}

fn busy_morning(team: Team) -> TestMorning {
  morning = TestMorning(team)
  team.leader.send(Server.posts.add(morning.id, post_at("Camp", 9, 9, id_of(team.leader, "admin"))))
  for listener in [copy team.bo, copy team.cy, copy team.leader] {
    morning.report(listener, heard(540, 315))
  }

  // If this morning counted, Ann's 45° at 05:40 would put a group in the survey.
  morning.report(team.cy, heard(540, 180))
  _ = survey_of(team, [morning])

  morning.report(team.ann, heard(530, 10))
  morning.report(team.ann, heard(550, 20))
  morning
}

fn report(morning: TestMorning, person: TestClient, bearing: Bearing) -> Reply {
  person.post_call(Server.bearings.report(morning.id, morning.post_id(person), bearing))
}

fn correct(morning: TestMorning, person: TestClient, song: OwnBearing, bearing: Bearing) -> Reply {
  person.post_call(Server.bearings.correct(morning.id, song.id, Edit.of(song.bearing, bearing)))
}

fn withdraw(morning: TestMorning, person: TestClient, song: OwnBearing) -> Reply {
  person.post_call(Server.bearings.withdraw(morning.id, Seen.of(song)))
}

// Tries whatever might be refused in one world and not in the other. `anns` is one of Ann's songs.
fn guess(morning: TestMorning, outsider: TestClient, anns: OwnBearing) {
  (id, west) = (morning.id, morning.post("West"))
  _ = report(morning, outsider, heard(540, 45, "close"))
  _ = outsider.post_call(Server.bearings.report(id, west.id, heard(540, 45, "close")))
  _ = correct(morning, outsider, anns, heard(615, 200, "faint"))
  _ = withdraw(morning, outsider, anns)
  if (morning.bearings_of(outsider) catch _ { [] }).first() is some(own) {
    _ = correct(morning, outsider, own, heard(615, 200, "faint"))
    _ = correct(
      morning,
      outsider,
      OwnBearing { id: own.id, bearing: heard(615, 200, "faint") },
      anns.bearing,
    )
  }

  _ = outsider.post_call(
    Server.set_aside.add(BearingId { morning_id: id, post_id: west.id, id: anns.id }, "An echo")
  )
  _ = outsider.post_call(
    Server.posts.change(id, west.id, Edit.of(west.details, post_at("West", 0, 0)))
  )
  _ = outsider.post_call(Server.posts.remove(id, west.id, Seen.of(west.details)))

  for survey in morning.team.leader.send(Server.surveys.list()) {
    _ = outsider.post_call(Server.known_groups.in_survey(survey.id, id))
  }

  // West refuses those even from a leader, and `two_worlds` needs to see each call work.
  morning.team.leader.send(Server.posts.add(id, post_at("Spare", 7, 7)))
  (spare, moved) = (morning.post("Spare"), post_at("Spare", 8, 8))
  for person in [copy outsider, copy morning.team.leader] {
    _ = person.post_call(Server.posts.change(id, spare.id, Edit.of(spare.details, moved)))
    _ = person.post_call(Server.posts.remove(id, spare.id, Seen.of(moved)))
  }
}
