// Two posts in a morning, or two named groups in a survey, never have names that read the same.
import calls { Edit }
import server/rules
import server/saved_state
import server/scenarios
import server/store
import ../share/units { Position }
import ./helpers/hearings { heard }
import ./helpers/team { Team }
import ./helpers/test_morning { TestMorning, morning_details, post_at }
import ./helpers/test_survey { group_at }
import ./main { play, play_after }
import ./mornings
import ./named_groups
import ./people { id_of }
import ./posts { PostDetails }
import ./results
import ./state { GroupKey, Morning, NamedGroup, Post, PostKey, Survey }
import ./survey_results
import ./surveys { SurveyDetails }

with scenarios

type Named = post | group

// Where the names go, which is a morning or a survey.
data Roster { team: Team, kind: Named, id: Text }

fn Roster.new(kind: Named) -> Roster {
  team = Team()
  id = match kind {
    :post => TestMorning(team).id
    :group => team.leader.send(Server.surveys.create(SurveyDetails { name: "March" }))
  }

  Roster { team, kind, id }
}

// It's `east` meters along a line that has nothing else on it.
fn Roster.add(self, name: Str, east: Int) {
  match @kind {
    :post => @team.leader.send(Server.posts.add(@id, post_at(name, east, 9)))
    :group => @team.leader.send(Server.named_groups.add(@id, group_at(name, east, 9)))
  }
}

// Renames or moves the one that was added last.
fn Roster.change_last(self, name: Str, east: Int) {
  leader = @team.leader
  match @kind {
    :post => {
      last = leader.send(Server.mornings.overview(@id)).posts.last() else never
      change = Edit.of(last.details, post_at(name, east, 9))
      _ = leader.send(Server.posts.change(@id, last.id, change))
    }
    :group => {
      last = leader.send(Server.surveys.overview(@id)).named_groups.last() else never
      change = Edit.of(last.details, group_at(name, east, 9))
      _ = leader.send(Server.named_groups.change(@id, last.id, change))
    }
  }
}

fn Roster.taken(self) -> Text { "Another {@kind.name} already has that name." }

const reserved = "Names like that are kept for unnamed groups. Choose another."

test "extra, no-break and zero-width spaces don't make a name another one" {
  kind = each(Named.all)
  play(() => {
    roster = Roster(kind)
    roster.add("Big Fig", 1)
    roster.add("Stream", 2)
    for name in ["Big  Fig", "big\u{a0}fig", "Big Fig\u{200b}"] {
      expect roster.add(name, 3) fails e and e.message == roster.taken()
      expect roster.change_last(name, 2) fails e and e.message == roster.taken()
    }

    roster.add("BigFig", 3)
  })
}

test "a zero-width space doesn't get a group an unnamed one's name, though a post may have it" {
  kind = each(Named.all)
  play(() => {
    (roster, name) = (Roster(kind), "Un\u{200b}named 6")
    roster.add("Stream", 1)
    if kind is :post { return roster.add("Unnamed 6", 2) }
    expect roster.add(name, 2) fails e and e.message == reserved
    expect roster.change_last(name, 1) fails e and e.message == reserved
  })
}

// ## Any way to spell a name

table Filler    | text: Str   | is_space: Bool {
  nothing       | ""          | false
  space         | " "         | true
  tab           | "\t"        | true
  no_break      | "\u{a0}"    | true
  narrow        | "\u{202f}"  | true
  ideographic   | "\u{3000}"  | true
  zero_width    | "\u{200b}"  | false
  joiner        | "\u{200d}"  | false
  soft_hyphen   | "\u{ad}"    | false
  left_to_right | "\u{200e}"  | false
  byte_order    | "\u{feff}"  | false
  variation     | "\u{fe0f}"  | false
  tag           | "\u{e0041}" | false
  control       | "\u{1f}"    | false
}

type Unseen = Filler where not it.is_space

// What goes before, inside, between and after a name's two parts.
data Spelling { before: Filler, inside: Unseen, gap: [Filler; 3], after: Filler, is_upper: Bool }

fn Spelling.of(self, first: Str, second: Str) -> Text {
  word = "{first[..2]}{@inside.text}{first[2..]}"
  name = "{@before.text}{word}{@gap.map(it => it.text).join("")}{second}{@after.text}"
  if @is_upper { name.upper_ascii() } else { name }
}

fn Spelling.shows_a_gap(self) -> Bool { @gap.any(it => it.is_space) }

test "a name is refused just when it reads as another does" (
  kind: Named,
  first: Spelling,
  others: [Spelling; 6],
) {
  play(() => {
    roster = Roster(kind)
    roster.add(first.of("Big", "Fig"), 1)
    roster.add("Stream", 2)
    for other in others {
      name = other.of("Big", "Fig")
      if other.shows_a_gap() == first.shows_a_gap() {
        expect roster.add(name, 3) fails e and e.message == roster.taken()
        expect roster.change_last(name, 2) fails e and e.message == roster.taken()
      } else {
        roster.change_last(name, 2)
      }

      unnamed = other.of("Unnamed", "6")
      if kind is :group and other.shows_a_gap() {
        expect roster.change_last(unnamed, 2) fails e and e.message == reserved
      } else {
        roster.change_last(unnamed, 2)
      }

      roster.change_last(other.of("Big", "Fíg"), 2)
    }
  })
}

// ## Names that an earlier release saved

// It had the same tables, and its rules let such names through.
type EarlierState {
  mornings: store.Table<Text, Morning> = store.Table(),
  posts: store.Table<PostKey, Post> = store.Table(),
  surveys: store.Table<Text, Survey> = store.Table(),
  named_groups: store.Table<GroupKey, NamedGroup> = store.Table(),
}

EarlierState is store.Tables

EarlierState is saved_state.Stored {
  fn rules(_before: EarlierState, _after: EarlierState, edit _tx: saved_state.Tx) {}
}

const look_alikes: List<Text> = ["North Ridge", "North  Ridge"]

// Saves a morning and a survey, each under the id "0". Its ids all sort before any new one.
fn save_look_alikes() {
  earlier = saved_state.Database<EarlierState>.new()
  with saved_state.Store = earlier.open() {
    earlier.change(rules.no_caller(), (db, _) => {
      db.mornings.put("0", Morning { date: morning_details("Old").date, site: "Old" })
      db.surveys.put("0", Survey { name: "Old", reach: 300, morning_ids: ["0"] })
      for i, name in look_alikes {
        position = Position { east: 400 * i, north: 0 }
        db.posts.put(("0", "00{i}"), Post { name, position })
        db.named_groups.put(("0", "00{i}"), NamedGroup { name, position })
      }
    })
  }
}

fn play_on_look_alikes(scene: fn()) {
  play_after(() => save_look_alikes() catch e { panic("couldn't save them: {e}") }, scene)
}

test "a morning with two such posts still takes listeners and songs, closes, and can be copied" {
  play_on_look_alikes(() => {
    team = Team()
    morning = TestMorning { team, id: "0" }
    for i, post in morning.overview().posts {
      listener_id = id_of(team.leader, ["ann", "bo"][i])
      change = Edit.of(post.details, PostDetails { ..post.details, listener_id })
      _ = team.leader.send(Server.posts.change("0", post.id, change))
    }

    morning.report(team.ann, heard(540, 45))
    morning.report(team.bo, heard(540, 315))
    morning.close()
    expect team.ann.send(Server.results.of("0")).crossings.size == 1
    next_id = team.leader.send(Server.mornings.plan(morning_details("Old"), "0"))
    for id in ["0", next_id] {
      posts = team.leader.send(Server.mornings.overview(id)).posts
      expect posts.map(it => Text(it.details.name)) == look_alikes
    }
  })
}

test "a post or a group that has such a name can be moved, but not given another like it" {
  kind = each(Named.all)
  play_on_look_alikes(() => {
    roster = Roster { team: Team(), kind, id: "0" }
    roster.change_last("North  Ridge", 500)
    for name in ["North Ridge", "North   Ridge"] {
      expect roster.change_last(name, 500) fails e and e.message == roster.taken()
    }

    roster.add("Stream", 600)
    groups = roster.team.leader.send(Server.survey_results.of("0")).groups
    expect groups[..2].map(it => it.name) == look_alikes
  })
}
