// A survey's map, through the page.
import test_tabs { becomes_true, css, wait }
import server/scenarios
import ./helpers/page { place_of }
import ./helpers/sample_mornings { listen_on }
import ./helpers/team { Team }
import ./helpers/test_morning { TestMorning, post_at }
import ./helpers/test_survey { TestSurvey, group_at, march_survey, survey_of }
import ./main { play }
import ./posts

with scenarios

// It has a group of each status, and an open morning with a post of its own.
fn mixed_survey() -> TestSurvey {
  survey = march_survey()
  survey.enter(group_at("Stream", -184, 500))
  waiting = survey.listen_on(4, [(540, 63, 49, 109)])
  waiting.team.leader.send(Server.posts.add(waiting.id, post_at("South", 0, -900)))
  survey.add(waiting)
  survey
}

const confirmed = "Unnamed 1, Confirmed, at 230 m E, 227 m N"
const heard_once = "Unnamed 2, Heard once, at 816 m E, 388 m N"
const not_heard = "Stream, Not heard, at 184 m W, 500 m N"

// A meter is 0.56 units, and (316, 300) is drawn at (360, 300).
test "the map has camp, the closed mornings' posts and each group, and a legend for them all"
    with test_tabs {
  play(() => {
    survey = mixed_survey()
    tab = survey.team.leader.open_tab("/surveys/{survey.id}")
    expect [confirmed, heard_once, not_heard].map(it => place_of(tab, it))
      == ["translate(311.84 340.88)", "translate(640 250.72)", "translate(80 188)"]
    expect place_of(tab, css("g.camp")) == "translate(183.04 468)"
    expect tab.count(css(".survey-post")) == 3
    expect tab.texts(css(".caption")) == ["Stream", "1", "2", "West", "East", "North"]
    for (status, shape) in [
      ("Confirmed", "circle.confirmed"), ("Heard once", "path.heard-once"),
      ("Not heard", "path.not-heard"),
    ] {
      expect tab.count(css(".survey-group[aria-label*='{status}'] {shape}")) == 1
      expect tab.texts(css("figcaption .key:has({shape})")) == [status]
    }

    expect tab.texts(css("figcaption .key"))[3..]
      == ["Post", "Camp", "Picked group", "Where a morning placed it"]
  })
}

test "picking a group, on the map or in the list, shows where each morning placed it"
    with test_tabs {
  play(() => {
    survey = mixed_survey()
    tab = survey.team.leader.open_tab("/surveys/{survey.id}")
    expect tab.count(css(".placement")) == 0
    tab.click(confirmed)
    expect tab.texts(css(".group-card li")) == [
      "Mar 1, 2026, group 1 200 m E, 200 m N 2 songs",
      "Mar 2, 2026, group 1 290 m E, 280 m N 1 song",
    ]
    expect [".placement:has(+ .placement)", ".placement + .placement"].map(
      it => place_of(tab, css(it))
    ) == ["translate(295.04 356)", "translate(345.44 311.2)"]
    expect tab.texts(css(".of-date")) == ["Mar 1", "Mar 2"]

    tab.press_in(not_heard, "enter")
    expect tab.is_visible("No morning's likely group has joined it.")
      and tab.count(css(".placement")) == 0
    tab.click("Show Unnamed 2 on the map")
    expect tab.attribute(css(".survey-group[aria-pressed=true]"), "aria-label") == heard_once
    expect place_of(tab, css(".picked")) == place_of(tab, heard_once)

    // The same group stays picked when it's renumbered.
    survey.enter(group_at("Ridge", 230, 227))
    expect becomes_true(15s, () => tab.texts(css(".group-card h2")) == ["Unnamed 1"])
    expect tab.texts(css(".group-card small")) == ["816 m E, 388 m N"]
    tab.click("Close this group")
    expect tab.count(css(".picked, .placement, .group-card")) == 0
  })
}

const about_numbers = "A number is an unnamed group's."

// Its likely groups are at (200, 200) and (816, 388).
fn two_songs(team: Team) -> TestMorning {
  listen_on(TestMorning(team), 1, [(540, 45, 315, 180), (610, 63, 49, 109)])
}

test "while a group is named 1, an unnamed one is labeled in full" with test_tabs {
  play(() => {
    morning = two_songs(Team())
    morning.close()
    survey = survey_of(morning.team, [morning])
    (tab, labels) = (morning.team.leader.open_tab("/surveys/{survey.id}"), css(".of-group"))
    expect tab.texts(labels) == ["1", "2"] and tab.has_text(css("figcaption"), about_numbers)

    survey.enter(group_at("1", 816, 388))
    wait(5s)
    expect tab.texts(labels) == ["1", "Unnamed 1"]
    expect place_of(tab, css(".of-group", text: "Unnamed 1"))
      == place_of(tab, "Unnamed 1, Heard once, at 200 m E, 200 m N")
    expect not tab.has_text(css("figcaption"), about_numbers)
    expect tab.has_text(css("figcaption"), "Zoom in for names that don't fit.")

    tab.click("Edit 1")
    tab.type("Name", "1A")
    tab.click("Save")
    expect tab.texts(labels) == ["1A", "1"] and tab.has_text(css("figcaption"), about_numbers)
  })
}

type Bearer = group | post | post_of_open_morning

table Naming  | text: Str   | is_number: Bool {
  plain       | "2"         | true
  unused      | "007"       | true
  padded      | " 1\u{a0}"  | true
  hidden_part | "1\u{200b}" | true
  wide        | "\u{ff11}"  | true
  lettered    | "1A"        | false
  two_numbers | "1 2"       | false
  unseen      | "\u{7}"     | false
}

test "a bare number on the map is an unnamed group's, or else none of them has one" with test_tabs {
  set_time_limit(2m)
  (bearer, naming) = (each(Bearer.all), each(Naming.all))
  play(() => {
    morning = two_songs(Team())
    waiting = listen_on(morning, 2, [])
    if bearer is not :group {
      id = if bearer is :post { morning.id } else { waiting.id }
      morning.team.leader.send(Server.posts.add(id, post_at(naming.text, 600, 700)))
    }

    morning.close()
    survey = survey_of(morning.team, [morning, waiting])
    if bearer is :group { survey.enter(group_at(naming.text, 600, 900)) }
    tab = morning.team.leader.open_tab("/surveys/{survey.id}")
    is_in_full = naming.is_number and bearer is not :post_of_open_morning
    labels = tab.texts(css(".of-group"))
    expect labels[labels.size - 2..]
      == if is_in_full { ["Unnamed 1", "Unnamed 2"] } else { ["1", "2"] }
    expect tab.has_text(css("figcaption"), about_numbers) != is_in_full
  })
}

test "on a phone, the page fits, and no name covers a group or another name" with test_tabs {
  play(() => {
    survey = mixed_survey()
    for details in [group_at("Below the waterfall", 700, 330), group_at("Old fig", 640, 420)] {
      survey.enter(details)
    }

    tab = survey.team.leader.open_tab("/surveys/{survey.id}")
    tab.resize(360, 740)
    names = tab.bounding_boxes(css(".caption text"))
    marks = tab.bounding_boxes(css(".survey-group :is(.confirmed, .heard-once, .not-heard)"))
    expect names.size == 7 and marks.size == 4 and not tab.overflows_horizontally(css("html"))
    for i, name in names {
      expect name.height >= 11.0 and not (marks + names[..i]).any(it => it.overlaps(name))
    }
  })
}

test "a post that's at camp is drawn on camp's triangle, which shows all round it" with test_tabs {
  play(() => {
    survey = march_survey()
    tab = survey.team.leader.open_tab("/surveys/{survey.id}")
    expect tab.count(css("g.camp ~ .survey-post")) == 3  // What's drawn later is on top.
    for width in [360, 1280] {
      tab.resize(width, 740)
      (camp, west) =
        (tab.bounding_box(css("g.camp path")), tab.bounding_boxes(css(".survey-post rect"))[0])
      expect camp.x + 4.0 < west.x and west.x + west.width + 4.0 < camp.x + camp.width
      expect camp.y + 4.0 < west.y and west.y + west.height < camp.y + camp.height
    }
  })
}

// A meter is 0.4 units, so the line for 1,000 m north is 20 units down, level with the minus signs.
test "on a phone, the numbers along the top are on a strip that covers every grid line"
    with test_tabs {
  play(() => {
    survey = march_survey()
    survey.enter(group_at("Stream", -584, 130))
    tab = survey.team.leader.open_tab("/surveys/{survey.id}")
    tab.resize(360, 740)
    expect tab.count(css(".lines line[y1='20']")) == 1
    expect tab.texts(css(".lines text[y='0']"))
      == ["-600", "-400", "-200", "0", "200", "400", "600", "800"]
    expect tab.count(css(".strip ~ text")) == 8 and tab.count(css(".top-numbers ~ .lines")) == 0

    strip = tab.bounding_box(css(".strip"))
    for number in tab.bounding_boxes(css(".top-numbers text")) {
      expect strip.y <= number.y and number.y + number.height <= strip.y + strip.height
    }
  })
}

test "on a phone, long numbers along the top have room when every other one is left out"
    with test_tabs {
  play(() => {
    survey = march_survey()
    survey.enter(group_at("Stream", -17_500, 130))
    tab = survey.team.leader.open_tab("/surveys/{survey.id}")
    tab.resize(360, 740)
    kept = css(".top-numbers text:not(.needs-room)")
    expect tab.texts(kept) == ["-16,000", "-12,000", "-8,000", "-4,000", "0"]
    boxes = tab.bounding_boxes(kept)
    for i, box in boxes { expect not boxes[..i].any(it => it.overlaps(box)) }

    // The lines are 61.15 units apart, and "-20,000" needs 42.94 at its own size.
    style = tab.attribute(css(".needs-room", text: "-14,000"), "style") else ""
    expect style.contains("--fits-at: 1.42")
  })
}
