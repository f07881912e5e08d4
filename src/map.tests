// A closed morning's map, through the page.
import test_tabs { BrowserTab, becomes_true, css, wait }
import server/scenarios
import ./account { joined }
import ./helpers/hearings { heard }
import ./helpers/page { place_of }
import ./helpers/sample_mornings { closed_morning, listen_on }
import ./helpers/team { Team }
import ./helpers/test_morning { TestMorning, post_at }
import ./helpers/test_survey { survey_of }
import ./main { play }
import ./posts

with scenarios

// A meter is 440 / 600 units, and (200, 300) is drawn at (360, 300).
test "the map has every ray, and marks the crossings with and without support" with test_tabs {
  play(() => {
    team = Team()
    morning = closed_morning(team)
    tab = team.cy.open_tab("/mornings/{morning.id}")
    expect tab.texts(css(".stats dd")) == ["10", "4", "3"]
    expect [0, 1, 2].map(post => tab.count(css(".ray.post-{post}"))) == [4, 4, 2]
    expect tab.count(css(".crossing.supported")) == 3
    expect place_of(tab, css(".crossing:not(.supported)")) == "translate(213.33 226.67)"
    expect place_of(tab, "Crossing at 200 m E, 200 m N") == "translate(360 373.33)"
    expect place_of(tab, "Crossing at 170 m E, 170 m N") == "translate(338 395.33)"
    expect place_of(tab, "Crossing at 174 m E, 226 m N") == "translate(340.93 354.27)"
  })
}

test "choosing a crossing shows the bearings that made it and support it" with test_tabs {
  play(() => {
    team = Team()
    morning = closed_morning(team)
    tab = team.ann.open_tab("/mornings/{morning.id}")
    tab.click("Crossing at 200 m E, 200 m N")
    expect tab.texts(css(".crossing-card li")) == [
      "West at 05:40, 045° duet 283 m away",
      "East at 05:41, 315° 283 m away",
      "North at 05:42, 184° 4° off",
    ]
    expect tab.is_visible("The rays meet at 90°.") and tab.count(css(".ray:not(.faint)")) == 3

    _ = joined("di")  // Any save makes the page ask for the results again.
    wait(5s)
    expect tab.is_visible("The rays meet at 90°.")

    tab.press_in("Crossing at 0 m E, 400 m N", "enter")
    expect tab.texts(css(".crossing-card li"))
      == ["West at 06:10, 000° 400 m away", "East at 06:10, 315° 566 m away"]
    expect tab.has_text(css(".crossing-card"), "No third post supports it")
    expect tab.is_visible("The rays meet at 45°.") and tab.count(css(".ray:not(.faint)")) == 2
  })
}

test "the map steps through the morning, one chorus at a time" with test_tabs {
  play(() => {
    team = Team()
    morning = closed_morning(team)
    tab = team.ann.open_tab("/mornings/{morning.id}")
    expect tab.texts(css(".choruses button"))
      == ["Whole morning", "05:40", "06:10", "06:30", "06:33", "07:00"]
    expect tab.count(css(".choruses .heard")) == 3 + 3 + 1 + 1 + 2

    tab.click("Crossing at 200 m E, 200 m N")
    tab.click("Show 06:10–06:11")
    expect tab.texts(css(".stats dd")) == ["3", "1", "0"]
    expect tab.texts(css("section.heard li"))
      == ["West at 06:10, 000°", "East at 06:10, 315°", "North at 06:11, 090°"]
    expect [".ray", ".crossing", ".group"].map(mark => tab.count(css(mark))) == [3, 1, 0]

    tab.click("Show 07:00")
    expect [".ray", ".crossing"].map(mark => tab.count(css(mark))) == [2, 0]
    tab.click("Whole morning")
    expect [".ray", ".crossing", ".group"].map(mark => tab.count(css(mark))) == [10, 4, 1]
  })
}

// groups.tests works out where this group is.
test "a likely group is listed and ringed, and leads to its song" with test_tabs {
  play(() => {
    team = Team()
    morning = closed_morning(team)
    tab = team.ann.open_tab("/mornings/{morning.id}")
    expect tab.is_visible("1 likely group") and tab.texts(css(".groups b")) == ["186 m E, 201 m N"]
    expect place_of(tab, css(".group")) == "translate(349.73 372.6)"
    expect tab.texts(css(".group, .group-number")) == ["1", "1"]
    tab.click(css(".groups button", text: "05:40"))
    expect tab.is_visible("Heard at 05:40–05:42") and tab.count(css(".crossing")) == 3
  })
}

// 200 m is 146.67 units. The number is that far to the northeast, and then a stem's length more.
test "a group's ring is its true 200 m and is in the legend, and its number hides no crossing"
    with test_tabs {
  play(() => {
    team = Team()
    morning = closed_morning(team)
    tab = team.ann.open_tab("/mornings/{morning.id}")
    expect ["cx", "cy", "r"].map(name => tab.attribute(css(".ring"), name) else "")
      == ["349.73", "372.6", "146.67"]
    expect tab.has_text(css("figcaption"), "Within 200 m of a likely group")
    expect place_of(tab, css(".group > g")) == "translate(103.71 -103.71)"

    // What's drawn later is on top.
    expect tab.count(css(".group ~ .crossing")) == 4
      and tab.count(css(".crossing ~ .group, .crossing ~ .ring")) == 0
    tab.click("Show 06:10–06:11")
    expect tab.count(css(".ring")) == 0
  })
}

// The group is at (200, 200), and at 06:10 West and East cross at (370, 370), to its northeast.
test "a number keeps clear of a crossing that's in its usual place, on any screen" with test_tabs {
  play(() => {
    team = Team()
    morning = TestMorning(team)
    for bearing in [heard(540, 45), heard(610, 45)] { morning.report(team.ann, bearing) }
    for bearing in [heard(540, 315), heard(610, 355)] { morning.report(team.bo, bearing) }
    morning.report(team.cy, heard(540, 180))
    morning.close()
    tab = team.ann.open_tab("/mornings/{morning.id}")
    expect place_of(tab, css(".group > g")) == "translate(-103.71 -103.71)"
    for width in [390, 1280] {
      tab.resize(width, 900)
      (tag, dots) = (tab.bounding_box(css(".tag")), tab.bounding_boxes(css(".dot")))
      expect dots.size == 4 and not dots.any(dot => dot.overlaps(tag))
    }
  })
}

// The plan of the posts and a listener's own rays are on the same grid as the map.
test "on a phone, a morning's grid lines and rays keep off the numbers along the top"
    with test_tabs {
  part = each("listen", "posts", "map")
  play(() => {
    team = Team()
    morning = TestMorning(team)
    team.leader.send(Server.posts.add(morning.id, post_at("Far west", -800, 100)))
    morning.report(team.ann, heard(540, 45))
    if part == "map" { morning.close() }
    tab = team.ann.open_tab("/mornings/{morning.id}?tab={part}")
    tab.resize(390, 800)
    expect tab.texts(css(".lines text[y='0']"))
      == ["-800", "-600", "-400", "-200", "0", "200", "400"]

    // What's drawn later is on top.
    expect tab.count(css(".strip ~ text")) == 7
    expect tab.count(css(".ray")) == Int(part != "posts")
    expect tab.count(css(".top-numbers ~ :is(.lines, .ray, .ring)")) == 0
    (strip, numbers) = (tab.bounding_box(css(".strip")), tab.bounding_boxes(css(".strip ~ text")))
    for i, number in numbers {
      expect strip.y <= number.y and number.y + number.height <= strip.y + strip.height
      expect not numbers[..i].any(it => it.overlaps(number))
    }
  })
}

// The size of a grid's squares, and whether camp is within its 720 units from west to east.
fn view_of(tab: BrowserTab) -> (Text, Bool) {
  (x, _) = place_of(tab, css("g.camp")).replace("translate(", "").cut(' ')
  (copy tab.texts(css("figcaption .end"))[0], 0.0 <= (x.to_float() else never) <= 720.0)
}

test "when the posts are far from camp, only their plan and a survey's map take it in"
    with test_tabs {
  play(() => {
    team = Team()
    morning = listen_on(TestMorning(team), 1, [(540, 45, 315, 180)])
    morning.move_posts_east(5000)
    (wide, close) = ("North is up. Each square is 1,000 m.", "North is up. Each square is 100 m.")
    tab = team.ann.open_tab("/mornings/{morning.id}")
    expect view_of(tab) == (close, false)
    tab.click("All posts")
    expect view_of(tab) == (wide, true)

    morning.close()
    tab.visit("/mornings/{morning.id}")
    expect view_of(tab) == (close, false) and tab.texts(css(".groups b")) == ["5,200 m E, 200 m N"]
    survey = survey_of(team, [morning])
    expect view_of(team.leader.open_tab("/surveys/{survey.id}")) == (wide, true)
  })
}

test "songs at 23:59 and 00:00 are a day apart, and don't cross" with test_tabs {
  play(() => {
    team = Team()
    morning = listen_on(TestMorning(team), 1, [])
    morning.report(team.ann, heard(2359, 45))
    morning.report(team.bo, heard(0, 315))
    morning.close()
    tab = team.ann.open_tab("/mornings/{morning.id}")
    expect tab.texts(css(".stats dd")) == ["2", "0", "0"]
    expect tab.texts(css(".choruses button")) == ["Whole morning", "00:00", "23:59"]
  })
}

test "a listener's screen turns into the map when the leader closes the morning" with test_tabs {
  play(() => {
    team = Team()
    morning = TestMorning(team)
    morning.report(team.ann, heard(540, 45))
    morning.report(team.bo, heard(540, 315))
    tab = team.ann.open_tab("/mornings/{morning.id}?tab=map")
    expect tab.count(css(".ray")) == 1 and tab.count(css(".crossing")) == 0
    morning.close()
    expect becomes_true(15s, () => tab.count(css(".ray")) == 2 and tab.count(css(".crossing")) == 1)
  })
}

test "a morning with no songs says so" with test_tabs {
  play(() => {
    team = Team()
    morning = TestMorning(team)
    morning.close()
    expect team.ann.open_tab("/mornings/{morning.id}").is_visible("A silent morning")
  })
}

test "a listener can read the conditions for a crossing" with test_tabs {
  play(() => {
    tab = Team().ann.open_tab("/")
    tab.click("How it works")
    expect tab.texts(css(".conditions li"))[1..] == [
      "The songs began within 2 minutes of each other.",
      "The rays meet in front of both listeners.",
      "The rays are at least 15° from parallel.",
    ]
  })
}

test "a listener can read how close songs are matched, and when that goes wrong" with test_tabs {
  play(() => {
    tab = Team().ann.open_tab("/method")
    expect tab.has_text(css("main"), "the match with the most posts wins")
    expect tab.has_text(css("main"), "even with good watches, groups that sing within two minutes")
    expect tab.has_text(css("main"), "can be lost or misplaced")
    expect tab.has_text(css("main"), "a watch that's a minute or two off can favor the wrong match")
    expect tab.has_text(css("main"), "in the same minute are told apart by direction alone")
  })
}
