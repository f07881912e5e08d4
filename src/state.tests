// These tests break each rule in `State.rules` on purpose. The mutations never do, so nothing else
// would notice if a rule were weakened or removed.
import ../share/units { Position }
import ./helpers/hearings { heard }

const day = time.Date { year: 2027, month: 3, day: 1 }
const now = Moment.epoch() + 1h

fn sample_state() -> State {
  var sample = State {}
  for id in ["bo", "cy"] { sample.names.insert(id, "A listener") }
  sample.mornings.insert("open", Morning { date: day, site: "Maromizaha" })
  sample.posts.insert(("open", "ridge"), post_for("ann"))
  sample.posts.insert(("open", "river"), post_for("bo"))
  sample.bearings.insert(("open", "ridge", "1"), sealed("ann", heard(540, 45)))
  sample.mornings.insert("closed", Morning {
    date: day,
    site: "Mantadia",
    closed_at: Moment.epoch(),
  })

  sample.posts.insert(("closed", "ridge"), post_for("ann"))
  sample.posts.insert(("closed", "river"), post_for("bo"))
  sample.bearings.insert(("closed", "ridge", "1"), sealed("ann", heard(540, 45)))
  sample.mornings.insert("planned", Morning { date: day, site: "Mantadia" })
  sample.surveys.insert("march", survey_of(["closed", "planned"]))
  sample.named_groups.insert(("march", "1"), named("Ridge", 0))
  sample
}

fn survey_of(morning_ids: MorningIds) -> Survey {
  Survey { name: "March", reach: 300, morning_ids }
}

fn named(name: GroupName, east: Int) -> NamedGroup {
  NamedGroup { name, position: Position { east, north: 0 } }
}

fn post_for(listener_id: Str) -> Post {
  position = Position { east: 0, north: 0 }
  Post { name: "Ridge of {listener_id}", position, listener_id: Text(listener_id) }
}

// Returns whether the rules let `user_id` make this edit to the sample. Lea is the only leader.
fn is_allowed(user_id: Str, make_edit: fn(edit State)) -> Bool {
  before = sample_state()
  role = if user_id == "lea" { Role.leader } else { Role.listener }
  var after = copy before, tx = saved_state.fake_tx(user_id, now, role.rank())
  make_edit(edit after)
  saved_state.run_rules(before, after, edit tx)
  tx.broken_rule is none
}

fn is_allowed_as_correction(make_edit: fn(edit State)) -> Bool {
  is_allowed("lea", db => {
    make_edit(edit db)
    db.note_correction("closed", now)
  })
}

test "only a leader can set someone else's name" {
  expect is_allowed(each("ann", "lea"), db => db.names.put("ann", "Ann"))
  expect not is_allowed("bo", db => db.names.put("ann", "Ann"))
}

test "only a leader can change a morning" {
  (id, morning) = (each("open", "new"), Morning { date: day, site: "Mantadia" })
  expect is_allowed("lea", db => db.mornings.put(id, morning))
  expect not is_allowed("ann", db => db.mornings.put(id, morning))
}

test "only a leader can change a post" {
  key = ("open", each("river", "new"))
  expect is_allowed("lea", db => db.posts.put(key, post_for("cy")))
  expect not is_allowed(each("bo", "cy"), db => db.posts.put(key, post_for("cy")))
}

test "only a post's listener can change its bearings" {
  key = ("open", "ridge", each("1", "new"))
  expect is_allowed("ann", db => db.bearings.put(key, sealed("ann", heard(541, 90))))
  expect not is_allowed("ann", db => db.bearings.put(key, sealed("bo", heard(541, 90))))
  (other, owner) = (each("bo", "lea"), each("ann", "bo", "lea"))
  expect not is_allowed(other, db => db.bearings.put(key, sealed(owner, heard(541, 90))))
  expect not is_allowed(other, db => db.bearings.remove(("open", "ridge", "1")))
}

test "a post that has bearings keeps its listener" {
  expect is_allowed("lea", db => db.posts.remove(("open", "river")))
  expect not is_allowed("lea", db => db.posts.remove(("open", "ridge")))
  expect not is_allowed("lea", db => db.posts.put(("open", "ridge"), post_for("cy")))
}

test "all that a listener can do to a post is say that their own has finished" {
  finished = Post { ..post_for("ann"), is_finished: true }
  expect is_allowed("ann", db => db.posts.put(("open", "ridge"), finished))
  expect not is_allowed("bo", db => db.posts.put(("open", "ridge"), finished))
  moved = Post { ..finished, position: Position { east: 1, north: 0 } }
  expect not is_allowed("ann", db => db.posts.put(("open", "ridge"), moved))
}

test "a closed morning never reopens" {
  reopened = Morning { date: day, site: "Mantadia", corrected_at: now }
  expect not is_allowed("lea", db => db.mornings.put("closed", reopened))
}

test "a closed morning's bearings never change" {
  key = ("closed", "ridge", each("1", "new"))
  expect not is_allowed("ann", db => db.bearings.put(key, sealed("ann", heard(541, 90))))
  expect not is_allowed("ann", db => db.bearings.remove(("closed", "ridge", "1")))
}

test "a closed morning keeps its posts and their listeners" {
  key = ("closed", each("river", "new"))
  expect not is_allowed_as_correction(db => db.posts.put(key, post_for("cy")))
  expect not is_allowed_as_correction(db => db.posts.remove(("closed", "river")))
}

test "a closed morning says when it was corrected" {
  moved = Post { ..post_for("ann"), position: Position { east: 1, north: 0 } }
  expect is_allowed_as_correction(db => db.posts.put(("closed", "ridge"), moved))
  expect not is_allowed("lea", db => db.posts.put(("closed", "ridge"), moved))

  turned = Morning { date: day, site: "Mantadia", declination: -15, closed_at: Moment.epoch() }
  expect is_allowed_as_correction(db => db.mornings.put("closed", turned))
  expect not is_allowed("lea", db => db.mornings.put("closed", turned))
}

test "every post is in a morning" {
  expect not is_allowed("lea", db => db.posts.put(("none", "ridge"), post_for("cy")))
  expect not is_allowed("lea", db => db.mornings.remove("open"))
}

test "only a leader can set a bearing aside, and only in a closed morning" {
  expect is_allowed_as_correction(db => db.set_aside.put(("closed", "ridge", "1"), "Reversed"))
  expect not is_allowed(
    each("ann", "lea"),
    db => db.set_aside.put(("closed", "ridge", "1"), "Reversed"),
  )
  key = each(("open", "ridge", "1"), ("closed", "ridge", "none"))
  expect not is_allowed_as_correction(db => db.set_aside.put(key, "Reversed"))
  expect not rules.set_aside_properly(sample_state(), with_one_set_aside(), false)
}

fn with_one_set_aside() -> State {
  var sample = sample_state()
  sample.set_aside.put(("closed", "ridge", "1"), "Reversed")
  sample
}

// The open morning starts with two posts, and its ridge with one song.
test "a morning has up to 12 posts" {
  total = each(12, 13)
  is_kept = is_allowed("lea", db => {
    for n in 3..=total {
      db.posts.put(("open", "{n}"), Post {
        name: "Spare {n}",
        position: Position { east: n, north: 0 },
      })
    }
  })

  expect is_kept == (total == 12)
}

test "a post has up to 100 songs" {
  total = each(100, 101)
  is_kept = is_allowed("ann", db => {
    for n in 2..=total {
      db.bearings.put(("open", "ridge", "{n}"), sealed("ann", heard(700 + n / 2, n)))
    }
  })

  expect is_kept == (total == 100)
}

test "someone who has a post isn't deleted" {
  expect is_allowed("lea", db => db.names.remove("cy"))
  expect not is_allowed("lea", db => db.names.remove("bo"))
}

test "a post has up to 10 songs in any five minutes" {
  (last, is_correction) = (each(555, 556, 558, 600, 601), each(false, true))
  is_kept = is_allowed("ann", db => {
    for n in 0..10 {
      db.bearings.put(("open", "ridge", "new {n}"), sealed("ann", heard(556 + n % 4, n)))
    }

    db.bearings.put(
      ("open", "ridge", if is_correction { "1" } else { "2" }),
      sealed("ann", heard(last, 90)),
    )
  })

  expect is_kept == (last == 601)
}

test "a post doesn't have the same song twice" {
  key = ("open", "ridge", "2")
  expect not is_allowed("ann", db => db.bearings.put(key, sealed("ann", heard(540, 45))))
  other = each(heard(541, 45), heard(540, 46), heard(540, 45, "a second group"))
  expect is_allowed("ann", db => db.bearings.put(key, sealed("ann", other)))
  expect is_allowed(
    "bo",
    db => db.bearings.put(("open", "river", "2"), sealed("bo", heard(540, 45))),
  )
}

test "the store refuses two posts in a morning with one name, spot or listener" {
  var db = State {}
  db.posts.insert(("open", "ridge"), post_for("ann"))
  new = Post { name: "Camp", position: Position { east: 0, north: 9 }, listener_id: "cy" }
  expect not db.posts.has_conflict(("open", "new"), new)
  clash = each(
    Post { ..new, name: " RIDGE OF ANN" },
    Post { ..new, position: post_for("ann").position },
    Post { ..new, listener_id: "ann" },
  )

  expect db.posts.has_conflict(("open", "new"), clash)
  expect not db.posts.has_conflict(("another", "new"), clash)
}

test "a post's new name reads as no other, unless a new morning has copied it" {
  (id, name) = (each("river", "new"), each("Ridge  of ann", "Ridge ofann"))
  post = Post { ..post_for("cy"), name }
  expect is_allowed("lea", db => db.posts.put(("open", id), post)) == (name == "Ridge ofann")
  expect is_allowed("lea", db => {
    db.mornings.put("next", Morning { date: day, site: "Maromizaha" })
    db.posts.put(("next", "1"), post_for("ann"))
    db.posts.put(("next", "2"), post)
  })
}

test "a group's new name reads as no other" {
  name = each("Rid\u{200b}ge", "Rid ge")
  is_kept = is_allowed("lea", db => db.named_groups.put(("march", "new"), named(name, 9)))
  expect is_kept == (name == "Rid ge")
}

test "only a leader can change a survey" {
  id = each("march", "new")
  expect is_allowed("lea", db => db.surveys.put(id, survey_of([])))
  expect not is_allowed("ann", db => db.surveys.put(id, survey_of([])))
}

test "only a leader can change a named group" {
  key = ("march", each("1", "new"))
  expect is_allowed("lea", db => db.named_groups.put(key, named("Fig", 9)))
  expect not is_allowed("ann", db => db.named_groups.put(key, named("Fig", 9)))
  expect not is_allowed("ann", db => db.named_groups.remove(("march", "1")))
}

test "only a leader can delete a survey, and not without its named groups" {
  (user_id, clears) = (each("ann", "lea"), each(false, true))
  is_kept = is_allowed(user_id, db => {
    if clears { db.named_groups.remove(("march", "1")) }
    db.surveys.remove("march")
  })

  expect is_kept == (user_id == "lea" and clears)
  expect not is_allowed("lea", db => db.named_groups.put(("none", "1"), named("Fig", 9)))
}

test "a survey has up to 50 named groups" {
  total = each(50, 51)
  is_kept = is_allowed("lea", db => {
    for n in 2..=total { db.named_groups.put(("march", "{n}"), named("Group {n}", n)) }
  })

  expect is_kept == (total == 50)
}

test "the store refuses two named groups in a survey with one name or spot" {
  (groups, clash) = (sample_state().named_groups, each(named(" RIDGE", 9), named("Fig", 0)))
  expect groups.has_conflict(("march", "new"), clash)
  expect not groups.has_conflict(("april", "new"), clash)
  expect not groups.has_conflict(("march", "new"), named("Fig", 9))
}

test "a survey's mornings exist" {
  expect not is_allowed("lea", db => db.surveys.put("march", survey_of(["closed", "none"])))
  expect not is_allowed("lea", db => db.mornings.remove("planned"))
  expect is_allowed("lea", db => {
    db.mornings.remove("planned")
    db.surveys.put("march", survey_of(["closed"]))
  })
}
