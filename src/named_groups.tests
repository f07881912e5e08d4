import tasks
import server/scenarios { TestClient }
import ./account { joined, signed_in }
import ./helpers/test_survey { group_at }
import ./main { play }
import ./surveys { SurveyDetails }

with scenarios

// Returns the id of a new survey that has these named groups.
fn survey_with(leader: TestClient, groups: [GroupDetails]) -> Text {
  id = leader.send(Server.surveys.create(SurveyDetails { name: "March" }))
  for details in groups { leader.send(Server.named_groups.add(id, details)) }
  id
}

fn named_in(leader: TestClient, id: Str) -> List<ShownGroup> {
  leader.send(Server.surveys.overview(id)).named_groups
}

test "a named group keeps its place in the list when it's renamed or moved, and can be removed" {
  play(() => {
    (leader, stream, fig) =
      (signed_in("admin"), group_at("Stream", 200, 100), group_at("Fig", 100, 200))
    id = survey_with(leader, [stream, fig])
    (stream_id, moved) = (copy named_in(leader, id)[0].id, group_at("STREAM", -50_000, 100))
    _ = leader.send(Server.named_groups.change(id, stream_id, Edit.of(stream, moved)))
    expect named_in(leader, id).map(it => it.details) == [moved, fig]

    // These two come from a screen that's out of date.
    expect leader.send(
      Server.named_groups.change(id, stream_id, Edit.of(stream, group_at("Brook", 9, 9)))
    ) fails _
    expect leader.send(Server.named_groups.remove(id, stream_id, Seen.of(stream))) fails _
    leader.send(Server.named_groups.remove(id, stream_id, Seen.of(moved)))
    expect named_in(leader, id).map(it => it.details) == [fig]
  })
}

test "no two named groups in a survey share a name or a spot, whether one is added or changed" {
  play(() => {
    (leader, ridge, fig) =
      (signed_in("admin"), group_at("Ridge", 500, 200), group_at("Fig", 100, 200))
    id = survey_with(leader, [ridge, fig])
    fig_id = copy named_in(leader, id)[1].id
    clashes = [
      (group_at("Ridge", 9, 9), "Another group already has that name."),
      (group_at(" RIDGE", 9, 9), "Another group already has that name."),
      (group_at("Stream", 500, 200), "Ridge is already at that spot."),
    ]

    for (details, message) in clashes {
      changing = Server.named_groups.change(id, fig_id, Edit.of(fig, details))
      expect leader.send(changing) fails e and e.message == message
      expect leader.send(Server.named_groups.add(id, details)) fails e and e.message == message
    }

    expect named_in(leader, id).map(it => it.details) == [ridge, fig]
    expect named_in(leader, survey_with(leader, [ridge])).size == 1
  })
}

test "an unnamed group's name is refused, whether a group is entered or renamed" {
  play(() => {
    (leader, fig) = (signed_in("admin"), group_at("Fig", 100, 200))
    id = survey_with(leader, [fig])
    fig_id = copy named_in(leader, id)[0].id
    reason = "Names like that are kept for unnamed groups. Choose another."
    for details in [group_at("Unnamed 1", 9, 9), group_at("unnamed 27", 9, 9)] {
      changing = Server.named_groups.change(id, fig_id, Edit.of(fig, details))
      expect leader.send(changing) fails e and e.message == reason
      expect leader.send(Server.named_groups.add(id, details)) fails e and e.message == reason
    }

    expect named_in(leader, id).map(it => it.details) == [fig]
    (bare, longer) = (group_at("Unnamed", 9, 9), group_at("Unnamed 1 ridge", 8, 8))
    _ = leader.send(Server.named_groups.change(id, fig_id, Edit.of(fig, bare)))
    leader.send(Server.named_groups.add(id, longer))
    expect named_in(leader, id).map(it => it.details) == [bare, longer]
  })
}

test "a group that was saved as Unnamed 1 keeps that name until it's next edited" {
  key: GroupKey = ("march", "1")
  earlier = group_at("Unnamed 1", 500, 200)
  var db = State {}
  db.named_groups.insert(key, NamedGroup { name: earlier.name, position: earlier.position })
  expect shown_groups(db, "march").map(it => it.details) == [earlier]
  expect checked(db, ("march", "2"), group_at("Fig", 100, 200)) succeeds
  expect checked(db, key, group_at("Unnamed 1", 501, 200)) fails _
  expect checked(db, key, group_at("Ridge", 500, 200)) succeeds
}

test "of three groups that are entered at once as the 50th, just one is" {
  play(() => {
    leader = signed_in("admin")
    id = survey_with(leader, List.filled_by(49, n => group_at("Group {n}", n, 0)))
    simulate(only: [], () => {
      replies = tasks.map_index(3, n => {
        leader.post_call(Server.named_groups.add(id, group_at("Last {n}", n, 9)))
      })

      expect replies.count(it => it.status() == 200) == 1
      expect replies.count(it => it.contains("A survey can have up to 50 named groups.")) == 2
      expect named_in(leader, id).size == 50
    })
  })
}

test "a survey that's deleted takes its own named groups with it" {
  play(() => {
    (leader, ridge) = (signed_in("admin"), group_at("Ridge", 500, 200))
    (kept, deleted) = (survey_with(leader, [ridge]), survey_with(leader, [ridge]))
    group_id = copy named_in(leader, deleted)[0].id
    leader.send(Server.surveys.delete(deleted, Seen.of(SurveyDetails { name: "March" })))
    removing = Server.named_groups.remove(deleted, group_id, Seen.of(ridge))
    expect leader.send(removing) fails e and e.kind is :not_found
    expect leader.send(Server.named_groups.add(deleted, ridge)) fails e and e.kind is :not_found
    expect named_in(leader, kept).size == 1
  })
}

test "a listener can't enter, change or remove a named group" {
  play(() => {
    (leader, ann) = (signed_in("admin"), joined("ann"))
    (ridge, fig) = (group_at("Ridge", 500, 200), group_at("Fig", 100, 200))
    id = survey_with(leader, [ridge])
    before = named_in(leader, id)
    replies = [
      ann.post_call(Server.named_groups.add(id, fig)),
      ann.post_call(Server.named_groups.change(id, before[0].id, Edit.of(ridge, fig))),
      ann.post_call(Server.named_groups.remove(id, before[0].id, Seen.of(ridge))),
    ]

    expect replies.all(it => it.status() == 403) and named_in(leader, id) == before
  })
}
