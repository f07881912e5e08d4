// A listener at their post, through the page.
import calls { Edit, Seen }
import test_tabs { becomes_true, css, open_blank_tab, wait }
import server/scenarios
import ./account { sign_in_by_form, signed_in }
import ./bearings
import ./helpers/hearings { heard }
import ./helpers/page { report_by_form, tap_west_on_dial }
import ./helpers/team { Team }
import ./helpers/test_morning { TestMorning, post_at }
import ./main { play }
import ./posts

with scenarios

test "a listener reports songs, corrects one and withdraws another" with test_tabs {
  play(() => {
    team = Team()
    morning = TestMorning(team)
    morning.report(team.bo, heard(540, 315))
    tab = team.ann.open_tab("/mornings/{morning.id}")
    expect tab.is_visible("0 songs reported")
    tab.type("Note", "faint duet")
    report_by_form(tab, "05:40", "045")
    report_by_form(tab, "06:02", "200")
    expect tab.texts(css(".songs .reading")) == ["06:02 200°", "05:40 045°"]
    expect tab.texts(css(".songs small")) == ["faint duet"]
    expect tab.is_visible("2 songs reported") and tab.value("Compass bearing (°)") == ""

    tab.click("Correct 05:40 at 045°")
    tab.type(css("dialog [inputmode=numeric]"), "54")
    tab.click("Save")
    tab.click("Correct 06:02 at 200°")
    tab.click("Withdraw")
    expect tab.texts(css(".songs .reading")) == ["05:40 054°"]
    expect morning.bearings_of(team.ann).map(it => it.bearing) == [heard(540, 54, "faint duet")]
  })
}

test "Just now enters the minute by the listener's own clock" with test_tabs {
  play(() => {
    (team, tab) = (Team(), open_blank_tab())
    morning = TestMorning(team)
    tab.set_time_zone("Indian/Antananarivo")
    tab.visit("/mornings/{morning.id}")
    sign_in_by_form(tab, "ann", "a-password")
    wait(7m)
    tab.click("Just now")
    wait(3m)
    tab.type("Compass bearing (°)", "45")
    tab.click("Report song")
    expect tab.texts(css(".songs .reading")) == ["12:07 045°"]
  })
}

test "the dial follows what's typed, and a tap on it enters a bearing" with test_tabs {
  play(() => {
    team = Team()
    morning = TestMorning(team)
    tab = team.ann.open_tab("/mornings/{morning.id}")
    tab.type("Compass bearing (°)", "200")
    expect tab.attribute(css(".needle"), "transform") == "rotate(200)"
    tap_west_on_dial(tab)
    expect tab.value("Compass bearing (°)") == "270"
  })
}

test "a listener's grid has their own rays, and no other post's" with test_tabs {
  play(() => {
    team = Team()
    morning = TestMorning(team)
    morning.report(team.ann, heard(540, 45))
    morning.report(team.bo, heard(540, 270))
    tab = team.bo.open_tab("/mornings/{morning.id}")

    // This starts at East, and goes 1,320 units to the left.
    expect tab.count(css(".ray")) == 1
    expect ["x1", "y1", "x2", "y2"].map(name => tab.attribute(css(".ray"), name) else "")
      == ["506.67", "520", "-813.33", "520"]
  })
}

test "a bearing that no compass shows is explained, and the time stays" with test_tabs {
  play(() => {
    team = Team()
    morning = TestMorning(team)
    tab = team.ann.open_tab("/mornings/{morning.id}")
    for degrees in ["361", "-1"] {
      report_by_form(tab, "05:40", degrees)
      expect tab.is_visible("Enter whole degrees from 0 to 360.")
    }

    expect tab.value("Song began at") == "05:40" and morning.bearings_of(team.ann).is_empty()
  })
}

test "a page that's left open overnight warns that its morning isn't today's" with test_tabs {
  play(() => {
    team = Team()
    _ = TestMorning(team)
    tab = team.ann.open_tab("/")
    expect tab.count(css(".today")) == 1
    tab.click("Maromizaha")
    warning = "This is the morning of Mar 1, 2027, and not today's."
    expect not tab.is_visible(warning)
    tab.hide()
    wait(16h)
    tab.show()
    expect becomes_true(2m, () => tab.is_visible(warning))
    tab.click("Mornings")
    expect tab.count(css(".today")) == 0
  })
}

test "a song is reported once, whatever the network does" with test_tabs {
  play(() => {
    team = Team()
    morning = TestMorning(team)
    tab = team.ann.open_tab("/mornings/{morning.id}")
    tab.set_network(each(:lost_request(1), :lost_reply(1), :repeat(5s)))
    report_by_form(tab, "05:40", "45")
    wait(45s)
    expect tab.texts(css(".songs .reading")) == ["05:40 045°"]
    expect tab.value("Compass bearing (°)") == ""
  })
}

test "with no signal, a listener is told, and can send the same song later" with test_tabs {
  play(() => {
    team = Team()
    morning = TestMorning(team)
    tab = team.ann.open_tab("/mornings/{morning.id}")
    tab.set_network(:offline)
    report_by_form(tab, "05:40", "45")
    wait(1m)
    expect tab.has_text(css("body"), "The server can't be reached")
    tab.set_network(:ok)
    tab.click("Report song")
    expect morning.bearings_of(team.ann).map(it => it.bearing) == [heard(540, 45)]
  })
}

test "a correction doesn't silently undo one from another device" with test_tabs {
  play(() => {
    team = Team()
    morning = TestMorning(team)
    morning.report(team.ann, heard(540, 45))
    tab = team.ann.open_tab("/mornings/{morning.id}")
    tab.click("Correct 05:40 at 045°")
    tab.type(css("dialog [inputmode=numeric]"), "54")
    (id, change) = (morning.bearings_of(team.ann)[0].id, Edit.of(heard(540, 45), heard(540, 48)))
    _ = team.ann.send(Server.bearings.correct(morning.id, id, change))
    tab.click("Save")
    expect tab.has_text(css("dialog"), "while you were editing")
    expect morning.bearings_of(team.ann)[0].bearing.degrees == 48
  })
}

// Takes Ann off West, and gives her a new post that's 5 km away.
fn move_ann(morning: TestMorning) {
  (id, west) = (morning.id, morning.post("West"))
  _ = morning.team.leader.send(
    Server.posts.change(id, west.id, Edit.of(west.details, post_at("West", 0, 0)))
  )
  morning.team.leader.send(Server.posts.add(id, post_at("Far", 5000, 0, west.details.listener_id)))
}

test "a song or a tick that's on its way when its listener is moved doesn't go to their new post"
    with test_tabs {
  is_song = each(true, false)
  play(() => {
    team = Team()
    morning = TestMorning(team)
    tab = team.ann.open_tab("/mornings/{morning.id}")
    tab.set_network(:late_request(1s))
    if is_song {
      report_by_form(tab, "05:40", "45")
    } else {
      tab.click("I've reported everything I heard")
    }

    move_ann(morning)
    wait(15s)
    expect morning.post("Far").song_count == 0 and not morning.post("Far").is_finished
    expect tab.has_text(css("body"), "The leader has moved you to Far")
  })
}

// ## A song that hasn't been sent yet

// A phone may discard the page while its listener is using a compass app.
test "the minute from Just now outlasts a reload" with test_tabs {
  play(() => {
    team = Team()
    morning = TestMorning(team)
    tab = team.ann.open_tab("/mornings/{morning.id}")
    tab.click("Just now")
    wait(3m)
    tab.reload()
    expect tab.value("Song began at") == "09:00"
  })
}

type Interruption = reload | another_tab | another_screen | a_failed_send

test "however a song was entered, it can still be sent after an interruption" with test_tabs {
  set_time_limit(2m)
  is_typed = each(true, false)
  interruption = each(Interruption.reload, :another_tab, :another_screen, :a_failed_send)
  play(() => {
    team = Team()
    morning = TestMorning(team)
    tab = team.ann.open_tab("/mornings/{morning.id}")
    if is_typed {
      tab.type("Song began at", "09:00")
      tab.type("Compass bearing (°)", "270")
    } else {
      tab.click("Just now")
      tap_west_on_dial(tab)
    }

    tab.type("Note", "duet")
    match interruption {
      :reload => tab.reload()
      :another_tab => {
        tab.click("All posts")
        tab.click("Your post")
      }
      :another_screen => {
        tab.click("Mornings")
        tab.click("Maromizaha")
      }
      :a_failed_send => {
        tab.set_network(:offline)
        tab.click("Report song")
        wait(1m)
        tab.set_network(:ok)
        tab.reload()
      }
    }

    wait(2s)
    tab.click("Report song")
    expect morning.bearings_of(team.ann).map(it => it.bearing) == [heard(900, 270, "duet")]

    // Once it's sent, it doesn't come back.
    tab.reload()
    expect ["Song began at", "Compass bearing (°)", "Note"].all(it => tab.value(it) == "")
  })
}

test "a song that was begun at one post can be read, but isn't entered at the next" with test_tabs {
  play(() => {
    team = Team()
    morning = TestMorning(team)
    tab = team.ann.open_tab("/mornings/{morning.id}")
    tab.click("Just now")
    move_ann(morning)
    expect becomes_true(15s, () => tab.is_visible("5,000 m E, 0 m N of camp"))
    expect tab.value("Song began at") == ""
    expect tab.has_text(css("main"), "09:00")
  })
}

test "a song that was begun can still be read once its post has been removed" with test_tabs {
  play(() => {
    team = Team()
    morning = TestMorning(team)
    (tab, west) = (team.ann.open_tab("/mornings/{morning.id}"), morning.post("West"))
    tab.click("Just now")
    team.leader.send(Server.posts.remove(morning.id, west.id, Seen.of(west.details)))
    expect becomes_true(15s, () => tab.is_visible("Go to the mornings"))
    expect tab.has_text(css("main"), "09:00")
  })
}

test "signing out takes an unsent song off the device" with test_tabs {
  play(() => {
    team = Team()
    morning = TestMorning(team)
    tab = team.ann.open_tab("/mornings/{morning.id}")
    tab.type("Compass bearing (°)", "45")
    tab.click("Your account, ann")
    tab.click("Sign out")
    sign_in_by_form(tab, "ann", "a-password")
    tab.click("Maromizaha")
    expect tab.value("Compass bearing (°)") == ""
  })
}

test "a song is back after a password change on another device, a reload and a sign-in"
    with test_tabs {
  play(() => {
    team = Team()
    morning = TestMorning(team)
    tab = team.ann.open_tab("/mornings/{morning.id}")
    tab.type("Song began at", "05:40")
    tab.type("Compass bearing (°)", "45")
    tab.type("Note", "duet")
    signed_in("ann").send(Server.account.change_password("a-password", "another-password"))
    tab.reload()
    sign_in_by_form(tab, "ann", "another-password")
    expect ["Song began at", "Compass bearing (°)", "Note"].map(it => tab.value(it))
      == ["05:40", "45", "duet"]
    tab.click("Report song")
    expect tab.texts(css(".songs li")) == ["05:40 045° duet"]
  })
}
