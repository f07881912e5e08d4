// Two posts in a morning, or two named groups in a survey, never have names that read the same.
import calls { Edit }
import server/scenarios
import ./main { play }
import ./named_groups { group_at }
import ./posts
import ./surveys { SurveyDetails }
import ./team { Team, post_at }
import ./mornings

with scenarios

type Named = post | group

// Where the names go, which is the team's morning or a survey.
data Roster { team: Team, kind: Named, id: Text }

fn Roster.new(kind: Named) -> Roster {
  team = Team()
  survey_id = team.leader.send(Server.surveys.create(SurveyDetails { name: "March" }))
  Roster { team, kind, id: if kind is :post { copy team.morning_id } else { survey_id } }
}

// It's `east` meters along a line that has nothing else on it.
fn Roster.add(self, name: Str, east: Int) {
  match @kind {
    :post => @team.leader.send(Server.posts.add(@id, post_at(name, east, 9)))
    :group => @team.leader.send(Server.named_groups.add(@id, group_at(name, east, 9)))
  }
}

// Renames or moves the one that was added last.
fn Roster.change_last(self, name: Str, east: Int) {
  leader = @team.leader
  match @kind {
    :post => {
      last = leader.send(Server.mornings.overview(@id)).posts.last() else never
      change = Edit.of(last.details, post_at(name, east, 9))
      _ = leader.send(Server.posts.change(@id, last.id, change))
    }
    :group => {
      last = leader.send(Server.surveys.overview(@id)).named_groups.last() else never
      change = Edit.of(last.details, group_at(name, east, 9))
      _ = leader.send(Server.named_groups.change(@id, last.id, change))
    }
  }
}

fn Roster.taken(self) -> Text { "Another {@kind.name} already has that name." }

const reserved = "Names like that are kept for unnamed groups. Choose another."

test "extra, no-break and zero-width spaces don't make a name another one" {
  kind = each(Named.all)
  play(() => {
    roster = Roster(kind)
    roster.add("Big Fig", 1)
    roster.add("Stream", 2)
    for name in ["Big  Fig", "big\u{a0}fig", "Big Fig\u{200b}"] {
      expect roster.add(name, 3) fails e and e.message == roster.taken()
      expect roster.change_last(name, 2) fails e and e.message == roster.taken()
    }

    roster.add("BigFig", 3)
  })
}

test "a zero-width space doesn't get a group an unnamed one's name, though a post may have it" {
  kind = each(Named.all)
  play(() => {
    (roster, name) = (Roster(kind), "Un\u{200b}named 6")
    roster.add("Stream", 1)
    if kind is :post { return roster.add("Unnamed 6", 2) }
    expect roster.add(name, 2) fails e and e.message == reserved
    expect roster.change_last(name, 1) fails e and e.message == reserved
  })
}
