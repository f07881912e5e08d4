import calls { Edit, Seen }
import server/access_test { Customer }
import server/request_search
import server/scenarios { TestClient, anonymous, checkpoint }
import server/two_worlds
import ./account { joined, mailed_code, signed_in }
import ./bearings
import ./helpers/hearings { heard }
import ./helpers/outsiders { use_accounts }
import ./helpers/team { Team }
import ./helpers/test_morning { TestMorning, morning_details, post_at }
import ./helpers/test_survey { group_at }
import ./main { play }
import ./mornings
import ./named_groups
import ./people { id_of, invited }
import ./posts
import ./reset
import ./results
import ./set_aside { BearingId }
import ./surveys { SurveyDetails }

// This fails if a user can see or change what's another's, or use what's only for leaders. It finds
// each export by itself.
test "each route keeps users apart" with scenarios {
  set_time_limit(5m)
  access_test.run(play, set_up_users, [
    :shared("/_calls/account/join"),
    :shared("/_calls/reset/*"),
  ])
}

// This plays a scene twice, changing only a secret, and fails if any route then sends an outsider
// something different.
test "only leaders can tell what a listener's email address is" with scenarios {
  set_time_limit(5m)
  two_worlds.run(play, worlds => {
    team = Team()
    morning = TestMorning(team)
    _ = worlds.secretly_either(
      owner: team.leader,
      outsiders: [team.bo, anonymous()],
      () => team.leader.post_call(Server.people.invite("Di", "di@example.com", :listener)),
      () => team.leader.post_call(Server.people.invite("Di", "dee@example.com", :listener)),
    )

    di = team.leader.send(Server.people.list()).first_where(it => it.name == "Di") else never
    team.leader.send(Server.posts.add(morning.id, post_at("South", 9, 9, di.id)))
    morning.report(team.bo, heard(540, 315))
    (id, south, song) = (morning.id, morning.post("South"), copy morning.bearings_of(team.bo)[0])
    for outsider in [copy team.bo, anonymous()] {
      _ = outsider.post_call(
        Server.bearings.correct(id, song.id, Edit.of(song.bearing, heard(541, 9, "di@example.com")))
      )
      _ = outsider.post_call(
        Server.posts.change(id, south.id, Edit.of(south.details, post_at("di@example.com", 9, 9)))
      )
      _ = outsider.post_call(Server.posts.remove(id, south.id, Seen.of(south.details)))
    }

    use_accounts(team.leader, [copy team.bo, anonymous()])
  })
}

// It can't follow a mailed code, so it only gets refusals from reset/set_password.
test "no request breaks a rule or gets a 500" (seed: request_search.Seed) with scenarios {
  set_time_limit(10m)
  request_search.run(play, seed, set_up_users)
}

// List what a lower role may use after `except`, so that a route that's added later is refused too.
const only_for_admins = """
  /_calls/people/* except /_calls/people/list /_calls/people/invite /_calls/people/withdraw
  /_calls/people/set_disabled
  """

// This is called for each of two users, on one server. If the test can't make an export work, it
// prints a line to add here, and a release waits for that.
fn set_up_users(name: Str) -> Customer {
  (user, signed_out, admin) = (joined(name), joined("old-{name}"), signed_in("admin"))
  expect signed_out.post("/_calls/sign_out", "").status() == 204
  ((clerk, _), (leaver, leaver_id)) =
    (invited("clerk-{name}", :leader), invited("left-{name}", :leader))
  (open_id, closed_id) = (set_up_morning(admin, user, name), set_up_morning(admin, user, name))
  lead_mornings(admin, name, open_id, closed_id)
  survey = SurveyDetails { name, morning_ids: [open_id, closed_id] }
  (_, spare_id) = (set_up_survey(admin, survey), set_up_survey(admin, survey))
  manage_people(admin, user, name)
  remove_a_post(admin, open_id)
  change_and_delete_a_survey(admin, spare_id)
  Customer {
    people: [user],
    staff: [copy admin, copy clerk],  // They may see every user's data.
    staff_only: [
      "/_calls/people/*", "/_calls/mornings/plan", "/_calls/mornings/change",
      "/_calls/mornings/delete", "/_calls/mornings/close", "/_calls/posts/*", "/_calls/set_aside/*",
      "/_calls/surveys/*", "/_calls/survey_results/*", "/_calls/named_groups/*",
      "/_calls/known_groups/*",
    ],
    refused: [(signed_out, "/_calls/account/my_name"), (clerk, only_for_admins)],
    leavers: [(leaver, admin.new_call(Server.people.set_disabled(leaver_id, true)))],
  }
}

// These send a working request to each export that the test can't find one for.
fn set_up_morning(leader: TestClient, listener: TestClient, name: Str) -> Text {
  id = leader.send(Server.mornings.plan(morning_details(name)))
  leader.send(Server.posts.add(id, post_at(name, 0, 0)))
  own = copy leader.send(Server.mornings.overview(id)).posts[0]
  staffed = post_at(name, 0, 0, id_of(leader, name))
  _ = leader.send(Server.posts.change(id, own.id, Edit.of(own.details, staffed)))
  listener.send(Server.bearings.report(id, own.id, heard(540, 45, name)))
  listener.send(Server.bearings.report(id, own.id, heard(550, 90, name)))
  [kept, withdrawn] = listener.send(Server.bearings.mine(id)) else panic("two were reported")
  _ = listener.send(
    Server.bearings.correct(id, kept.id, Edit.of(kept.bearing, heard(551, 9, name)))
  )
  listener.send(Server.bearings.withdraw(id, Seen.of(withdrawn)))
  id
}

fn lead_mornings(leader: TestClient, name: Str, open_id: Str, closed_id: Str) {
  copy_id = leader.send(Server.mornings.plan(morning_details(name), Text(open_id)))
  leader.send(Server.mornings.delete(copy_id, Seen.of(morning_details(name))))

  leader.send(Server.mornings.close(closed_id, Seen.of([Text(name)])))
  shown = leader.send(Server.results.of(closed_id))
  doubted = BearingId {
    morning_id: closed_id,
    post_id: shown.posts[0].id,
    id: shown.bearings[0].id,
  }

  leader.send(Server.set_aside.add(doubted, name))
  leader.send(Server.set_aside.restore(doubted))
}

fn set_up_survey(leader: TestClient, details: SurveyDetails) -> Text {
  id = leader.send(Server.surveys.create(details))
  leader.send(Server.named_groups.add(id, group_at(details.name, 0, 0)))
  id
}

fn manage_people(admin: TestClient, user: TestClient, name: Str) {
  since = checkpoint()
  new_id = admin.send(Server.people.invite(name, "new-{name}@example.com", :leader))
  user.send(Server.reset.set_password(mailed_code("new-{name}", since), "a-password"))
  admin.send(Server.people.set_role(new_id, :listener))

  // One invitation stays open, for the test to try withdrawing.
  _ = admin.send(Server.people.invite(name, "late-{name}@example.com", :listener))
  gone_id = admin.send(Server.people.invite(name, "gone-{name}@example.com", :listener))
  admin.send(Server.people.withdraw(gone_id))
}

// This only works once, so the others try it just before, and it has to come last.
fn remove_a_post(leader: TestClient, morning_id: Str) {
  leader.send(Server.posts.add(morning_id, post_at("spare", 400, 0)))
  spare = copy leader.send(Server.mornings.overview(morning_id)).posts[1]
  leader.send(Server.posts.remove(morning_id, spare.id, Seen.of(spare.details)))
}

// So do these.
fn change_and_delete_a_survey(leader: TestClient, id: Str) {
  survey = leader.send(Server.surveys.overview(id))
  group = copy survey.named_groups[0]
  (moved, narrowed) =
    (group_at(group.details.name, 9, 9), SurveyDetails { ..survey.details, reach: 50 })
  _ = leader.send(Server.named_groups.change(id, group.id, Edit.of(group.details, moved)))
  leader.send(Server.named_groups.remove(id, group.id, Seen.of(moved)))
  _ = leader.send(Server.surveys.change(id, Edit.of(survey.details, narrowed)))
  leader.send(Server.surveys.delete(id, Seen.of(narrowed)))
}
