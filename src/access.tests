import calls { Edit, Seen }
import server/access_test { Customer }
import server/scenarios { TestClient, anonymous }
import server/two_worlds
import ./account { joined, signed_in }
import ./main { play }
import ./people { id_of, invited }
import ./team { morning_details, post_at }
import ./mornings
import ./posts

// This fails if a user can see or change what's another's, or use what's only for leaders. It finds
// each export by itself.
test "each route keeps users apart" with scenarios {
  set_time_limit(5m)
  access_test.run(play, set_up_users, [
    :shared("/_calls/account/join"),
    :shared("/_calls/reset/*"),
  ])
}

// This plays a scene twice, changing only a secret, and fails if any route then sends an outsider
// something different.
test "only leaders can tell what a listener's email address is" with scenarios {
  set_time_limit(5m)
  two_worlds.run(play, worlds => {
    (admin, (bo, _)) = (signed_in("admin"), invited("bo"))
    _ = worlds.secretly_either(
      owner: admin,
      outsiders: [bo, anonymous()],
      () => admin.post_call(Server.people.invite("Ann", "ann@example.com", :listener)),
      () => admin.post_call(Server.people.invite("Ann", "amy@example.com", :listener)),
    )
  })
}

// List what a lower role may use after `except`, so that a route that's added later is refused too.
const only_for_admins = """
  /_calls/people/* except /_calls/people/list /_calls/people/invite /_calls/people/withdraw
  /_calls/people/set_disabled
  """

// This is called for each of two users, on one server. If the test can't make an export work, it
// prints a line to add here, and a release waits for that.
fn set_up_users(name: Str) -> Customer {
  (user, signed_out, admin) = (joined(name), joined("old-{name}"), signed_in("admin"))
  expect signed_out.post("/_calls/sign_out", "").status() == 204
  ((clerk, _), (leaver, leaver_id)) =
    (invited("clerk-{name}", :leader), invited("left-{name}", :leader))
  set_up_morning(admin, name)
  admin.send(Server.people.invite(name, "late-{name}@example.com", :listener))
  admin.send(Server.people.withdraw(id_of(admin, "late-{name}")))
  Customer {
    people: [user],
    staff: [copy admin, copy clerk],  // They may see every user's data.
    staff_only: ["/_calls/people/*", "/_calls/mornings/plan", "/_calls/posts/*"],
    refused: [(signed_out, "/_calls/account/my_name"), (clerk, only_for_admins)],
    leavers: [(leaver, admin.new_call(Server.people.set_disabled(leaver_id, true)))],
  }
}

// This sends one working request to each export that the test couldn't find one for.
fn set_up_morning(leader: TestClient, name: Str) {
  id = leader.send(Server.mornings.plan(morning_details(name)))
  leader.send(Server.posts.add(id, post_at(name, 0, 0)))
  leader.send(Server.posts.add(id, post_at("spare", 400, 0)))
  [own, spare] = leader.send(Server.mornings.overview(id)).posts else panic("two were added")
  staffed = post_at(name, 0, 0, id_of(leader, name))
  _ = leader.send(Server.posts.change(id, own.id, Edit.of(own.details, staffed)))
  leader.send(Server.posts.remove(id, spare.id, Seen.of(spare.details)))
}
