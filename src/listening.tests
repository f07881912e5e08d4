// A listener at their post, through the page.
import calls { Edit }
import test_tabs { becomes_true, css, open_blank_tab, wait }
import server/scenarios
import ./account { sign_in_by_form }
import ./bearings
import ./helpers/hearings { heard }
import ./helpers/page { report_by_form, tap_west_on_dial }
import ./helpers/team { Team }
import ./helpers/test_morning { TestMorning }
import ./main { play }

with scenarios

test "a listener reports songs, corrects one and withdraws another" with test_tabs {
  play(() => {
    team = Team()
    morning = TestMorning(team)
    morning.report(team.bo, heard(540, 315))
    tab = team.ann.open_tab("/mornings/{morning.id}")
    expect tab.is_visible("0 songs reported")
    tab.type("Note", "faint duet")
    report_by_form(tab, "05:40", "045")
    report_by_form(tab, "06:02", "200")
    expect tab.texts(css(".songs .reading")) == ["06:02 200°", "05:40 045°"]
    expect tab.texts(css(".songs small")) == ["faint duet"]
    expect tab.is_visible("2 songs reported") and tab.value("Compass bearing (°)") == ""

    tab.click("Correct 05:40 at 045°")
    tab.type(css("dialog [inputmode=numeric]"), "54")
    tab.click("Save")
    tab.click("Correct 06:02 at 200°")
    tab.click("Withdraw")
    expect tab.texts(css(".songs .reading")) == ["05:40 054°"]
    expect morning.bearings_of(team.ann).map(it => it.bearing) == [heard(540, 54, "faint duet")]
  })
}

test "Just now enters the minute by the listener's own clock" with test_tabs {
  play(() => {
    (team, tab) = (Team(), open_blank_tab())
    morning = TestMorning(team)
    tab.set_time_zone("Indian/Antananarivo")
    tab.visit("/mornings/{morning.id}")
    sign_in_by_form(tab, "ann", "a-password")
    wait(7m)
    tab.click("Just now")
    wait(3m)
    tab.type("Compass bearing (°)", "45")
    tab.click("Report song")
    expect tab.texts(css(".songs .reading")) == ["12:07 045°"]
  })
}

test "the dial follows what's typed, and a tap on it enters a bearing" with test_tabs {
  play(() => {
    team = Team()
    morning = TestMorning(team)
    tab = team.ann.open_tab("/mornings/{morning.id}")
    tab.type("Compass bearing (°)", "200")
    expect tab.attribute(css(".needle"), "transform") == "rotate(200)"
    tap_west_on_dial(tab)
    expect tab.value("Compass bearing (°)") == "270"
  })
}

test "a listener's grid has their own rays, and no other post's" with test_tabs {
  play(() => {
    team = Team()
    morning = TestMorning(team)
    morning.report(team.ann, heard(540, 45))
    morning.report(team.bo, heard(540, 270))
    tab = team.bo.open_tab("/mornings/{morning.id}")

    // This starts at East, and goes 1,320 units to the left.
    expect tab.count(css(".ray")) == 1
    expect ["x1", "y1", "x2", "y2"].map(name => tab.attribute(css(".ray"), name) else "")
      == ["506.67", "520", "-813.33", "520"]
  })
}

test "a bearing that no compass shows is explained, and the time stays" with test_tabs {
  play(() => {
    team = Team()
    morning = TestMorning(team)
    tab = team.ann.open_tab("/mornings/{morning.id}")
    for degrees in ["361", "-1"] {
      report_by_form(tab, "05:40", degrees)
      expect tab.is_visible("Enter whole degrees from 0 to 360.")
    }

    expect tab.value("Song began at") == "05:40" and morning.bearings_of(team.ann).is_empty()
  })
}

test "a page that's left open overnight warns that its morning isn't today's" with test_tabs {
  play(() => {
    team = Team()
    _ = TestMorning(team)
    tab = team.ann.open_tab("/")
    expect tab.count(css(".today")) == 1
    tab.click("Maromizaha")
    warning = "This is the morning of Mar 1, 2027, and not today's."
    expect not tab.is_visible(warning)
    tab.hide()
    wait(16h)
    tab.show()
    expect becomes_true(2m, () => tab.is_visible(warning))
    tab.click("Mornings")
    expect tab.count(css(".today")) == 0
  })
}

test "a song is reported once, whatever the network does" with test_tabs {
  play(() => {
    team = Team()
    morning = TestMorning(team)
    tab = team.ann.open_tab("/mornings/{morning.id}")
    tab.set_network(each(:lost_request(1), :lost_reply(1), :repeat(5s)))
    report_by_form(tab, "05:40", "45")
    wait(45s)
    expect tab.texts(css(".songs .reading")) == ["05:40 045°"]
    expect tab.value("Compass bearing (°)") == ""
  })
}

test "with no signal, a listener is told, and can send the same song later" with test_tabs {
  play(() => {
    team = Team()
    morning = TestMorning(team)
    tab = team.ann.open_tab("/mornings/{morning.id}")
    tab.set_network(:offline)
    report_by_form(tab, "05:40", "45")
    wait(1m)
    expect tab.has_text(css("body"), "The server can't be reached")
    tab.set_network(:ok)
    tab.click("Report song")
    expect morning.bearings_of(team.ann).map(it => it.bearing) == [heard(540, 45)]
  })
}

test "a correction doesn't silently undo one from another device" with test_tabs {
  play(() => {
    team = Team()
    morning = TestMorning(team)
    morning.report(team.ann, heard(540, 45))
    tab = team.ann.open_tab("/mornings/{morning.id}")
    tab.click("Correct 05:40 at 045°")
    tab.type(css("dialog [inputmode=numeric]"), "54")
    (id, change) = (morning.bearings_of(team.ann)[0].id, Edit.of(heard(540, 45), heard(540, 48)))
    _ = team.ann.send(Server.bearings.correct(morning.id, id, change))
    tab.click("Save")
    expect tab.has_text(css("dialog"), "while you were editing")
    expect morning.bearings_of(team.ann)[0].bearing.degrees == 48
  })
}

test "a song or a tick that's on its way when its listener is moved doesn't go to their new post"
    with test_tabs {
  is_song = each(true, false)
  play(() => {
    team = Team()
    morning = TestMorning(team)
    tab = team.ann.open_tab("/mornings/{morning.id}")
    tab.set_network(:late_request(1s))
    if is_song {
      report_by_form(tab, "05:40", "45")
    } else {
      tab.click("I've reported everything I heard")
    }

    morning.move_ann()
    wait(15s)
    expect morning.post("Far").song_count == 0 and not morning.post("Far").is_finished
    expect tab.has_text(css("body"), "The leader has moved you to Far")
  })
}
