// What becomes of an unsent song when its listener's session ends.
import test_tabs { BrowserTab, css, wait }
import server/scenarios { anonymous, checkpoint, day, move_clock }
import ./account { mailed_code, sign_in_by_form, signed_in }
import ./helpers/page { tap_west_on_dial }
import ./helpers/team { Team }
import ./helpers/test_morning { TestMorning }
import ./main { play }
import ./people { id_of }
import ./reset

with scenarios, test_tabs

fn with_unsent_song(morning: TestMorning) -> BrowserTab {
  tab = morning.team.ann.open_tab("/mornings/{morning.id}")
  tab.type("Song began at", "05:47")
  tab.type("Compass bearing (°)", "273")
  tab.type("Note", "duet")
  tab
}

// The first line is the address, whose ids could have any digits.
fn shows_the_song(tab: BrowserTab) -> Bool {
  tab.screen().lines()[1..].any(line => ["05:47", "273", "duet"].any(it => line.contains(it)))
}

type Ending = password_change | reset_elsewhere | reset_here | disabled | thirty_days

// Ends the session that Ann has in this tab, and returns her password.
fn Ending.bring_about(self, team: Team, tab: BrowserTab) -> Text {
  (since, password) = (checkpoint(), "another-password")
  if self is :reset_elsewhere | :reset_here {
    anonymous().send(Server.reset.send_link("ann@example.com"))
  }

  match self {
    :password_change => {
      signed_in("ann").send(Server.account.change_password("a-password", password))
    }
    :reset_elsewhere => {
      anonymous().send(Server.reset.set_password(mailed_code("ann", since), password))
    }
    :reset_here => {
      tab.visit("/reset#{mailed_code("ann", since)}")
      tab.type("Password", password)
      tab.click("Set password")
      tab.click("Sign in with it")
    }
    :disabled => for is_disabled in [true, false] {
      team.leader.send(Server.people.set_disabled(id_of(team.leader, "ann"), is_disabled))
    }
    :thirty_days => move_clock(day * 31)
  }

  if self is :disabled | :thirty_days { "a-password" } else { password }
}

// Who else signs in on the device, and then out, before Ann is back.
type Meanwhile = nobody | bo | leader

test "however a session ends, its song is back for its listener, and nobody else is shown it" {
  set_time_limit(2m)
  (ending, meanwhile) = (each(Ending.all), each(Meanwhile.all))
  play(() => {
    team = Team()
    morning = TestMorning(team)
    (first, address) = (with_unsent_song(morning), "/mornings/{morning.id}")
    expect shows_the_song(first)
    password = ending.bring_about(team, first)
    first.close()
    tab = team.ann.open_tab(address)
    expect not shows_the_song(tab)
    if meanwhile is not :nobody {
      name = if meanwhile is :bo { "bo" } else { "admin" }
      sign_in_by_form(tab, name, "a-password")
      for screen in ["{address}?tab=posts", address, "/", "/account"] {
        tab.visit(screen)
        expect not shows_the_song(tab)
      }

      tab.click("Sign out")
      tab.visit(address)
    }

    sign_in_by_form(tab, "ann", password)
    tab.click("Report song")
    expect tab.texts(css(".songs li")) == ["05:47 273° duet"]
  })
}

test "a song from Just now and the dial is back too" {
  ending = each(Ending.password_change, :thirty_days)
  play(() => {
    team = Team()
    morning = TestMorning(team)
    tab = team.ann.open_tab("/mornings/{morning.id}")
    tab.click("Just now")
    tap_west_on_dial(tab)
    password = ending.bring_about(team, tab)
    tab.reload()
    sign_in_by_form(tab, "ann", password)
    tab.click("Report song")
    expect tab.texts(css(".songs li")) == ["09:00 270°"]
  })
}

test "a song that finds its session ended isn't shown to someone who signs in over it" {
  play(() => {
    team = Team()
    morning = TestMorning(team)
    tab = with_unsent_song(morning)
    tab.set_network(:late_request(1s))
    tab.click("Report song")
    password = Ending.password_change.bring_about(team, tab)
    wait(10s)
    expect tab.is_visible("Your session has ended.") and not shows_the_song(tab)
    sign_in_by_form(tab, "bo", "a-password")
    expect tab.is_visible("Your account, bo") and not shows_the_song(tab)

    tab.click("Your account, bo")
    tab.click("Sign out")
    sign_in_by_form(tab, "ann", password)
    tab.click("Maromizaha")
    wait(10s)
    tab.click("Report song")
    expect tab.texts(css(".songs li")) == ["05:47 273° duet"]
  })
}

// Where the song is when Ann signs out.
type Whereabouts = this_tab | no_signal | another_tab | closed_tab | being_sent | in_doubt

test "signing out takes an unsent song off the device, wherever it is" {
  set_time_limit(2m)
  whereabouts = each(Whereabouts.all)
  play(() => {
    team = Team()
    morning = TestMorning(team)
    first = with_unsent_song(morning)
    is_elsewhere = whereabouts is :another_tab | :closed_tab | :being_sent
    tab = if is_elsewhere { team.ann.open_tab("/account") } else { first }
    if whereabouts is :being_sent | :in_doubt {
      first.set_network(:lost_request(1_000), only: "/bearings/report")
      first.click("Report song")
    }

    if whereabouts is :closed_tab { first.close() }
    if whereabouts is :in_doubt { tab.visit("/account") } else { tab.click("Your account, ann") }
    if whereabouts is :no_signal { tab.set_network(:offline) }
    expect not tab.stored_keys(:unsent).is_empty()
    tab.click("Sign out")
    wait(1m)
    tab.set_network(:ok)
    tab.visit("/mornings/{morning.id}")
    sign_in_by_form(tab, "ann", "a-password")
    wait(10s)
    expect tab.is_visible("0 songs reported") and not shows_the_song(tab)
    expect tab.stored_keys(:unsent).is_empty()
  })
}
