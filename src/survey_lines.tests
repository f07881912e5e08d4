// The lines under a morning's likely groups, through the page.
import calls { Edit, Seen }
import test_server
import test_tabs { BrowserTab, becomes_true, css, wait }
import server/scenarios
import ./helpers/sample_mornings { from_north, listen_on }
import ./helpers/team { Team }
import ./helpers/test_morning { TestMorning }
import ./helpers/test_survey { TestSurvey, first_songs, group_at, second_songs, survey_of }
import ./main { play }
import ./people { id_of }
import ./set_aside
import ./surveys { SurveyDetails }

with scenarios

// March 1 has a likely group at (200, 200). March 2 has one at (290, 280) and one at (816, 388).
fn two_mornings() -> TestSurvey {
  team = Team()
  today = TestMorning(team)
  mornings = [listen_on(today, 1, first_songs), listen_on(today, 2, second_songs)]
  for morning in mornings { morning.close() }
  survey_of(team, mornings)
}

fn opened(morning: TestMorning) -> BrowserTab {
  morning.team.leader.open_tab("/mornings/{morning.id}")
}

// Each likely group's lines, from top to bottom.
fn lines(tab: BrowserTab) -> List<Text> {
  List.filled_by(tab.count(css(".groups li")), i => {
    tab.texts(css(".groups li:nth-child({i + 1}) .known")).join(" / ")
  })
}

fn comes_to(tab: BrowserTab, expected: [Text]) -> Bool {
  becomes_true(15s, () => lines(tab) == expected)
}

const at_first: List<Text> = ["Unnamed 1, Confirmed, in March", "Unnamed 2, Heard once, in March"]

test "each likely group has its survey's name and status for it, and a link" with test_tabs {
  group = each(1, 2)
  play(() => {
    march = two_mornings()
    tab = opened(march.mornings[1])
    expect lines(tab) == at_first
    tab.click(css(".groups li:nth-child({group}) a", text: "March"))
    expect tab.address().ends_with("/surveys/{march.id}") and tab.texts(css("h1")) == ["March"]
  })
}

test "the lines follow a named group that's entered and moved, and a new name for the survey"
    with test_tabs {
  play(() => {
    march = two_mornings()
    tab = opened(march.mornings[1])
    march.enter(group_at("Ridge", 501, 200))
    expect comes_to(tab, ["Ridge, Heard once, in March", "Unnamed 2, Heard once, in March"])
    march.replace_named(group_at("Ridge", 500, 200))
    expect comes_to(tab, ["Ridge, Confirmed, in March", "Unnamed 1, Heard once, in March"])
    march.change(it => { it.name = "Spring" })
    expect comes_to(tab, ["Ridge, Confirmed, in Spring", "Unnamed 1, Heard once, in Spring"])
  })
}

test "there's a line for each survey, newest first, until the morning is in none" with test_tabs {
  play(() => {
    march = two_mornings()
    leader = march.team.leader
    details = SurveyDetails { ..march.overview().details, name: "Close look", reach: 119 }
    id = leader.send(Server.surveys.create(details))
    tab = opened(march.mornings[1])
    expect lines(tab) == [
      "Unnamed 2, Heard once, in Close look / Unnamed 1, Confirmed, in March",
      "Unnamed 3, Heard once, in Close look / Unnamed 2, Heard once, in March",
    ]

    leader.send(Server.surveys.delete(id, Seen.of(details)))
    expect comes_to(tab, at_first)
    march.change(it => { it.morning_ids = [march.mornings[0].id] })
    expect comes_to(tab, ["", ""]) and not tab.screen().contains("survey")
  })
}

test "the lines follow a bearing that's set aside, in this morning or another" with test_tabs {
  play(() => {
    march = two_mornings()
    [first, second] = march.mornings else never
    (first_tab, second_tab) = (opened(first), opened(second))
    second.team.leader.send(Server.set_aside.add(from_north(second, 163), "An echo"))
    expect comes_to(second_tab, ["Unnamed 2, Heard once, in March"])
    expect second_tab.texts(css(".group-number, .groups b")) == ["1", "816 m E, 388 m N"]
    expect comes_to(first_tab, ["Unnamed 1, Heard once, in March"])
  })
}

test "two likely groups that merged have the same line" with test_tabs {
  play(() => {
    team = Team()
    morning = listen_on(TestMorning(team), 1, [(540, 45, 315, 180), (640, 24, 336, 180)])
    morning.close()
    survey_of(team, [morning]).change(it => { it.name = "Single" })
    tab = opened(morning)
    expect tab.texts(css(".groups b")) == ["200 m E, 200 m N", "200 m E, 449 m N"]
    expect lines(tab) == ["Unnamed 1, Heard once, in Single", "Unnamed 1, Heard once, in Single"]
  })
}

test "a listener gets no lines, and a leader who's made a listener loses them" with test_tabs {
  play(() => {
    march = two_mornings()
    (leader, ann) = (march.team.leader, march.team.ann)
    tab = ann.open_tab("/mornings/{march.mornings[1].id}")
    wait(15s)
    expect lines(tab) == ["", ""] and not tab.received_text().contains("Unnamed")
    expect tab.count(css("[role=alert]")) == 0 and not tab.screen().contains("survey")

    leader.send(Server.people.set_role(id_of(leader, "ann"), :leader))
    expect comes_to(tab, at_first)
    leader.send(Server.people.set_role(id_of(leader, "ann"), :listener))
    expect comes_to(tab, ["", ""])
  })
}

test "long names wrap on a phone" with test_tabs {
  play(() => {
    march = two_mornings()
    march.enter(group_at("W".repeat(24), 500, 200))
    march.change(it => { it.name = "M".repeat(60) })
    tab = opened(march.mornings[1])
    tab.resize(360, 740)
    boxes = tab.bounding_boxes(css(".known, .known a"))
    expect boxes.size == 4 and boxes.all(it => it.x + it.width <= 360.0)
    expect not tab.overflows_horizontally(css("html"))
      and not tab.overflows_horizontally(css(".groups li:first-child .known"))
  })
}

const merging = "known_groups/in_survey"
const waiting = "Merging its surveys…"

test "the map and the tables don't wait for a merge, and no line is left over from before it"
    with test_tabs {
  play(() => {
    march = two_mornings()
    second = march.mornings[1]
    tab = second.team.leader.open_tab("/")
    tab.set_network(:lost_reply(test_server.every_time), only: merging)
    tab.visit("/mornings/{second.id}")
    expect lines(tab) == ["", ""] and tab.is_visible(waiting) and tab.count(css(".ray")) == 6
    tab.click("Bearings")
    expect tab.count(css("tbody tr")) == 6
    tab.click("Map")
    tab.set_network(:ok)
    expect comes_to(tab, at_first) and not tab.is_visible(waiting)

    // Group 2 becomes group 1, and mustn't take over that one's line.
    tab.set_network(:lost_reply(test_server.every_time), only: merging)
    second.team.leader.send(Server.set_aside.add(from_north(second, 163), "An echo"))
    expect becomes_true(15s, () => tab.count(css(".ray")) == 5)
    wait(1m)
    expect lines(tab) == [""] and tab.is_visible(waiting)
    tab.set_network(:ok)
    expect comes_to(tab, ["Unnamed 2, Heard once, in March"])
  })
}

// A hidden tab follows no changes, so it never hears that Ridge moved and moved back.
test "a merge that caught a passing change is never shown, and is asked for again" with test_tabs {
  play(() => {
    march = two_mornings()
    tab = opened(march.mornings[1])
    tab.set_network(:lost_request(test_server.every_time), only: merging)
    march.enter(group_at("Ridge", 501, 200))
    expect becomes_true(15s, () => tab.is_visible(waiting))
    tab.hide()
    march.replace_named(group_at("Ridge", 500, 200))
    tab.set_network(:ok)
    expect becomes_true(
      15s,
      () => tab.received_text().contains(`"name":"Ridge","status":"confirmed"`),
    )
    expect lines(tab) == ["", ""]

    march.replace_named(group_at("Ridge", 501, 200))
    tab.show()
    expect comes_to(tab, ["Ridge, Heard once, in March", "Unnamed 2, Heard once, in March"])
  })
}

test "a save that can't change a survey, or a look at a table, doesn't merge it again"
    with test_tabs {
  play(() => {
    march = two_mornings()
    tab = opened(march.mornings[1])
    tab.set_network(:lost_reply(test_server.every_time), only: merging, optional: true)
    march.add(march.listen_on(4, [(540, 63, 49, 109)]))
    for label in ["Crossings", "Map"] { tab.click(label) }
    wait(15s)
    expect lines(tab) == at_first
  })
}
