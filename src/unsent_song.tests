// A song that hasn't been sent stays on its listener's device until they sign out.
import calls { Seen }
import test_tabs { BrowserTab, becomes_true, css, wait }
import server/scenarios { anonymous, checkpoint, day, move_clock }
import ./account { mailed_code, sign_in_by_form, signed_in }
import ./helpers/hearings { heard }
import ./helpers/page { tap_west_on_dial }
import ./helpers/team { Team }
import ./helpers/test_morning { TestMorning }
import ./main { play }
import ./people { id_of }
import ./posts
import ./reset

with scenarios, test_tabs

fn with_unsent_song(morning: TestMorning) -> BrowserTab {
  tab = morning.team.ann.open_tab("/mornings/{morning.id}")
  tab.type("Song began at", "05:47")
  tab.type("Compass bearing (°)", "273")
  tab.type("Note", "duet")
  tab
}

// The first line is the address, whose ids could have any digits.
fn shows_the_song(tab: BrowserTab) -> Bool {
  tab.screen().lines()[1..].any(line => ["05:47", "273", "duet"].any(it => line.contains(it)))
}

// Enters 09:00 and 270°, by typing them or else with Just now and the dial.
fn enter_song(tab: BrowserTab, is_typed: Bool) {
  if is_typed {
    tab.type("Song began at", "09:00")
    tab.type("Compass bearing (°)", "270")
  } else {
    tab.click("Just now")
    tap_west_on_dial(tab)
  }
}

fn in_the_form(tab: BrowserTab) -> List<Text> {
  ["Song began at", "Compass bearing (°)", "Note"].map(it => tab.value(it))
}

// ## While its listener is signed in

// A phone may discard the page while its listener is using a compass app.
test "the minute from Just now outlasts a reload" {
  play(() => {
    team = Team()
    morning = TestMorning(team)
    tab = team.ann.open_tab("/mornings/{morning.id}")
    tab.click("Just now")
    wait(3m)
    tab.reload()
    expect tab.value("Song began at") == "09:00"
  })
}

type Interruption = reload | another_tab | another_screen | a_failed_send

test "however a song was entered, it can still be sent after an interruption" {
  set_time_limit(2m)
  is_typed = each(true, false)
  interruption = each(Interruption.reload, :another_tab, :another_screen, :a_failed_send)
  play(() => {
    team = Team()
    morning = TestMorning(team)
    tab = team.ann.open_tab("/mornings/{morning.id}")
    enter_song(tab, is_typed)
    tab.type("Note", "duet")
    match interruption {
      :reload => tab.reload()
      :another_tab => {
        tab.click("All posts")
        tab.click("Your post")
      }
      :another_screen => {
        tab.click("Mornings")
        tab.click("Maromizaha")
      }
      :a_failed_send => {
        tab.set_network(:offline)
        tab.click("Report song")
        wait(1m)
        tab.set_network(:ok)
        tab.reload()
      }
    }

    wait(2s)
    tab.click("Report song")
    expect morning.bearings_of(team.ann).map(it => it.bearing) == [heard(900, 270, "duet")]

    // Once it's sent, it doesn't come back.
    tab.reload()
    expect in_the_form(tab) == ["", "", ""]
  })
}

test "a song that was begun at one post can be read, but isn't entered at the next" {
  play(() => {
    team = Team()
    morning = TestMorning(team)
    tab = team.ann.open_tab("/mornings/{morning.id}")
    tab.click("Just now")
    morning.move_ann()
    expect becomes_true(15s, () => tab.is_visible("5,000 m E, 0 m N of camp"))
    expect tab.value("Song began at") == ""
    expect tab.has_text(css("main"), "09:00")
  })
}

test "a song that was begun can still be read once its post has been removed" {
  play(() => {
    team = Team()
    morning = TestMorning(team)
    (tab, west) = (team.ann.open_tab("/mornings/{morning.id}"), morning.post("West"))
    tab.click("Just now")
    team.leader.send(Server.posts.remove(morning.id, west.id, Seen.of(west.details)))
    expect becomes_true(15s, () => tab.is_visible("Go to the mornings"))
    expect tab.has_text(css("main"), "09:00")
  })
}

// ## When the session ends

type Ending = password_change | reset_elsewhere | reset_here | disabled | thirty_days

// Ends the session that Ann has in this tab, and returns her password.
fn Ending.bring_about(self, team: Team, tab: BrowserTab) -> Text {
  (since, password) = (checkpoint(), "another-password")
  if self is :reset_elsewhere | :reset_here {
    anonymous().send(Server.reset.send_link("ann@example.com"))
  }

  match self {
    :password_change => {
      signed_in("ann").send(Server.account.change_password("a-password", password))
    }
    :reset_elsewhere => {
      anonymous().send(Server.reset.set_password(mailed_code("ann", since), password))
    }
    :reset_here => {
      tab.visit("/reset#{mailed_code("ann", since)}")
      tab.type("Password", password)
      tab.click("Set password")
      tab.click("Sign in with it")
    }
    :disabled => for is_disabled in [true, false] {
      team.leader.send(Server.people.set_disabled(id_of(team.leader, "ann"), is_disabled))
    }
    :thirty_days => move_clock(day * 31)
  }

  if self is :disabled | :thirty_days { "a-password" } else { password }
}

// Who else signs in on the device, and then out, before Ann is back.
type Meanwhile = nobody | bo | leader

test "however a session ends, its song is back for its listener, and nobody else is shown it" {
  set_time_limit(2m)
  (ending, meanwhile) = (each(Ending.all), each(Meanwhile.all))
  play(() => {
    team = Team()
    morning = TestMorning(team)
    (first, address) = (with_unsent_song(morning), "/mornings/{morning.id}")
    expect shows_the_song(first)
    password = ending.bring_about(team, first)
    first.close()
    tab = team.ann.open_tab(address)
    expect not shows_the_song(tab)
    if meanwhile is not :nobody {
      name = if meanwhile is :bo { "bo" } else { "admin" }
      sign_in_by_form(tab, name, "a-password")
      for screen in ["{address}?tab=posts", address, "/", "/account"] {
        tab.visit(screen)
        expect not shows_the_song(tab)
      }

      tab.click("Sign out")
      tab.visit(address)
    }

    sign_in_by_form(tab, "ann", password)
    tab.click("Report song")
    expect tab.texts(css(".songs li")) == ["05:47 273° duet"]
  })
}

test "however a song was entered, it's back after a reload and a sign-in" {
  set_time_limit(2m)
  (is_typed, ending) = (each(true, false), each(Ending.password_change, :thirty_days))
  play(() => {
    team = Team()
    morning = TestMorning(team)
    tab = team.ann.open_tab("/mornings/{morning.id}")
    enter_song(tab, is_typed)
    if is_typed { tab.type("Note", "duet") }
    password = ending.bring_about(team, tab)
    tab.reload()
    sign_in_by_form(tab, "ann", password)
    expect in_the_form(tab) == ["09:00", "270", if is_typed { "duet" } else { "" }]
    tab.click("Report song")
    expect tab.texts(css(".songs li")) == [if is_typed { "09:00 270° duet" } else { "09:00 270°" }]
  })
}

test "a song that finds its session ended isn't shown to someone who signs in over it" {
  play(() => {
    team = Team()
    morning = TestMorning(team)
    tab = with_unsent_song(morning)
    tab.set_network(:late_request(1s))
    tab.click("Report song")
    password = Ending.password_change.bring_about(team, tab)
    wait(10s)
    expect tab.is_visible("Your session has ended.") and not shows_the_song(tab)
    sign_in_by_form(tab, "bo", "a-password")
    expect tab.is_visible("Your account, bo") and not shows_the_song(tab)

    tab.click("Your account, bo")
    tab.click("Sign out")
    sign_in_by_form(tab, "ann", password)
    tab.click("Maromizaha")
    wait(10s)
    tab.click("Report song")
    expect tab.texts(css(".songs li")) == ["05:47 273° duet"]
  })
}

// ## When its listener signs out

// Where the song is by then. A half-entered one is in this tab, and has no time.
type Whereabouts =
  | this_tab
  | half_entered
  | no_signal
  | another_tab
  | closed_tab
  | being_sent
  | in_doubt

test "signing out takes an unsent song off the device, wherever it is" {
  set_time_limit(2m)
  whereabouts = each(Whereabouts.all)
  play(() => {
    team = Team()
    morning = TestMorning(team)
    first = with_unsent_song(morning)
    if whereabouts is :half_entered { first.type("Song began at", "") }
    is_elsewhere = whereabouts is :another_tab | :closed_tab | :being_sent
    tab = if is_elsewhere { team.ann.open_tab("/account") } else { first }
    if whereabouts is :being_sent | :in_doubt {
      first.set_network(:lost_request(1_000), only: "/bearings/report")
      first.click("Report song")
    }

    if whereabouts is :closed_tab { first.close() }
    if whereabouts is :in_doubt { tab.visit("/account") } else { tab.click("Your account, ann") }
    if whereabouts is :no_signal { tab.set_network(:offline) }
    expect not tab.stored_keys(:unsent).is_empty()
    tab.click("Sign out")
    wait(1m)
    tab.set_network(:ok)
    tab.visit("/mornings/{morning.id}")
    sign_in_by_form(tab, "ann", "a-password")
    wait(10s)
    expect tab.is_visible("0 songs reported") and not shows_the_song(tab)
    expect in_the_form(tab) == ["", "", ""] and tab.stored_keys(:unsent).is_empty()
  })
}
