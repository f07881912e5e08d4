import test_tabs { BrowserTab, css, wait }
import server/scenarios { anonymous }
import ../share/units { Offset }
import ./account { joined, signed_in }
import ./helpers/hearings { heard }
import ./helpers/team { Team }
import ./helpers/test_morning { TestMorning, morning_on, post_at }
import ./main { play }
import ./people { id_of }

with scenarios

test "a leader plans mornings, which are listed with the latest first" with test_tabs {
  play(() => {
    tab = signed_in("admin").open_tab("/")
    expect tab.is_visible("No mornings yet")
    for date in ["2027-03-02", "2027-03-04", "2027-03-03"] {
      tab.click("Plan a morning")
      tab.type("Date", date)
      tab.type("Site", "Maromizaha")
      tab.click("Create morning")
      expect tab.texts(css("h1")) == ["Maromizaha"]
      tab.click("Mornings")
    }

    expect tab.texts(css(".mornings time")) == ["Mar 4, 2027", "Mar 3, 2027", "Mar 2, 2027"]
  })
}

test "a listener or a visitor can't plan a morning" with test_tabs {
  play(() => {
    ann = joined("ann")
    expect not ann.open_tab("/").is_visible("Plan a morning")
    details = Details { date: time.Date { year: 2027, month: 3, day: 1 }, site: "Mantadia" }
    expect ann.send(Server.mornings.plan(details)) fails e and e.kind is :forbidden
    expect anonymous().send(Server.mornings.plan(details)) fails e and e.kind is :signed_out
  })
}

test "the next morning starts with the last one's posts, and none of its songs" with test_tabs {
  play(() => {
    team = Team()
    morning = TestMorning(team)
    morning.report(team.ann, heard(540, 45))
    morning.finish(team.ann)
    team.leader.send(Server.people.set_disabled(id_of(team.leader, "bo"), true))
    tab = team.leader.open_tab("/")
    tab.click("Plan a morning")
    tab.type("Date", "2027-03-02")
    tab.click("Create morning")
    expect tab.texts(css("h1")) == ["Maromizaha"] and tab.address() != "/mornings/{morning.id}"
    expect tab.texts(css(".posts td:nth-child(2)")) == ["ann", "Nobody yet", "cy"]
    expect tab.texts(css(".posts td:nth-child(3)")) == ["0 m", "400 m", "200 m"]
    expect tab.texts(css(".posts td:nth-child(5)")) == ["0", "0", "0"]
    expect tab.texts(css(".posts .status")) == ["Listening", "Listening"]
  })
}

// Plans it from another device, with one post, Ridge.
fn plan_elsewhere(team: Team, details: Details) -> Text {
  id = team.leader.send(Server.mornings.plan(details))
  team.leader.send(Server.posts.add(id, post_at("Ridge", 50, 50)))
  id
}

fn delete_elsewhere(team: Team, id: Str) {
  details = team.leader.send(Server.mornings.overview(id)).details
  team.leader.send(Server.mornings.delete(id, Seen.of(details)))
}

fn planning(team: Team) -> BrowserTab {
  tab = team.leader.open_tab("/")
  tab.click("Plan a morning")
  tab
}

const posts_choice = "Posts and listeners"
const deleted_notice = "The morning that you chose has been deleted. Choose again."

test "a morning that's planned elsewhere doesn't change whose posts a new one gets" with test_tabs {
  play(() => {
    team = Team()
    morning = TestMorning(team)
    tab = planning(team)
    tab.type("Date", "2027-03-09")
    _ = plan_elsewhere(team, morning_on("2027-03-06", "Mantadia"))
    wait(5s)
    expect tab.has_text(css(".mornings"), "Mantadia") and tab.value(posts_choice) == morning.id
    tab.click("Create morning")
    expect tab.texts(css(".posts .post-name")) == ["West", "East", "North"]
  })
}

test "the first morning, if it's planned elsewhere, is offered but isn't chosen" with test_tabs {
  play(() => {
    team = Team()
    tab = planning(team)
    expect not tab.screen().contains(posts_choice)
    _ = plan_elsewhere(team, morning_on("2027-03-01", "Mantadia"))
    wait(5s)
    expect tab.texts(css("dialog option")) == ["Start with none", "As on Mar 1, 2027, at Mantadia"]
    expect tab.value(posts_choice) == "" and tab.value("Site") == ""
  })
}

test "if the chosen morning is deleted, the leader is told, and has to choose again"
    with test_tabs {
  has_heard = each(true, false)
  play(() => {
    team = Team()
    morning = TestMorning(team)
    tab = planning(team)
    tab.type("Date", "2027-03-09")
    if not has_heard { tab.set_network(:offline) }
    delete_elsewhere(team, morning.id)
    wait(5s)
    expect tab.screen().contains(deleted_notice) == has_heard
    for _ in 0..2 {
      tab.click("Create morning")
      tab.set_network(:ok)
      wait(10s)
      expect tab.has_text(css("dialog"), deleted_notice)
      expect team.leader.send(Server.mornings.list()).is_empty()
    }

    tab.type(posts_choice, "Start with none")
    expect not tab.screen().contains(deleted_notice)
    expect tab.texts(css("dialog option")) == ["Start with none"]
    tab.click("Create morning")
    expect team.leader.send(Server.mornings.list()).map(it => (it.details, it.post_count))
      == [(morning_on("2027-03-09", "Maromizaha"), 0)]
  })
}

fn planned_so_far(tab: BrowserTab) -> List<Text> {
  // With no morning to copy, there's no choice to make.
  choice = if tab.count(css("dialog select")) == 0 { "" } else { tab.value(posts_choice) }
  ["Site", "Date", "Compass declination (°)"].map(it => tab.value(it)) + [choice]
}

// `at` counts round the list of mornings.
type Elsewhere = plan(day: Day) | correct(at: u8, day: Day) | delete(at: u8)
type Day = Int where 1 <= it <= 8

fn Elsewhere.happen(self, team: Team) {
  listed = team.leader.send(Server.mornings.list())
  match self {
    :plan(day) => _ = plan_elsewhere(team, morning_on("2027-03-0{day}", "Mantadia", -15))
    :correct(at, day) if not listed.is_empty() => {
      morning = listed[at % listed.size]
      change = Edit.of(morning.details, morning_on("2027-03-0{day}", "Anjozorobe", 7))
      _ = team.leader.send(Server.mornings.change(morning.id, change))
    }
    :delete(at) if not listed.is_empty() => delete_elsewhere(team, listed[at % listed.size].id)
    else => {}
  }
}

type Start = no_mornings | untouched | dated | chosen_by_hand

test "whatever happens elsewhere, only the leader changes an open plan" (
  start: Start,
  events: [Elsewhere; 3],
) with test_tabs {
  set_time_limit(2m)
  play(() => {
    team = Team()
    morning = TestMorning(team)
    if start is :no_mornings { delete_elsewhere(team, morning.id) }
    if start is :chosen_by_hand {
      _ = plan_elsewhere(team, morning_on("2027-03-04", "Mantadia"))
    }

    tab = planning(team)
    if start is :dated { tab.type("Date", "2027-03-09") }
    if start is :chosen_by_hand { tab.type(posts_choice, "As on Mar 1, 2027, at Maromizaha") }
    before = planned_so_far(tab)
    for event in events {
      event.happen(team)
      wait(5s)
      expect planned_so_far(tab) == before
    }

    is_gone = start is not :no_mornings
      and team.leader.send(Server.mornings.list()).all(it => it.id != morning.id)
    tab.type("Site", "Ankafobe")
    tab.type("Date", "2027-03-09")
    tab.click("Create morning")
    expect tab.screen().contains(deleted_notice) == is_gone
    created = team.leader.send(Server.mornings.list()).filter(it => it.details.site == "Ankafobe")
    expect created.map(it => it.post_count)
      == if is_gone { [] } else if start is :no_mornings { [0] } else { [3] }
  })
}

test "correcting a closed morning's declination moves its crossings, and shows" with test_tabs {
  play(() => {
    team = Team()
    morning = TestMorning(team)
    morning.report(team.ann, heard(540, 60))
    morning.report(team.bo, heard(540, 330))
    morning.close()
    tab = team.leader.open_tab("/mornings/{morning.id}")
    expect tab.is_visible("Crossing at 300 m E, 173 m N")
    tab.click("Edit the morning")
    expect not tab.is_visible("Delete morning")
    tab.type("Compass declination (°)", "-15")
    tab.click("Save")
    expect tab.is_visible("Crossing at 200 m E, 200 m N")
    expect tab.has_text(css("hgroup"), "Declination -15°")
    expect tab.has_text(css(".badge"), "Corrected Mar 1, 2027")
    tab.click("Bearings")
    expect tab.texts(css("td:nth-child(3), td:nth-child(4)")) == ["060°", "045°", "330°", "315°"]
  })
}

test "a morning's date, site and declination can all be corrected" {
  play(() => {
    team = Team()
    morning = TestMorning(team)
    date = time.Date { year: 2027, month: 2, day: 28 }
    corrected = Details { date, site: "Mantadia", declination: -15 }
    change = Edit.of(morning.overview().details, corrected)
    _ = team.leader.send(Server.mornings.change(morning.id, change))
    expect morning.overview().details == corrected
    expect team.ann.send(Server.mornings.list()).map(it => it.details) == [corrected]
  })
}

test "moving a post only counts as a correction once the morning is closed" {
  play(() => {
    team = Team()
    morning = TestMorning(team)
    move_west(morning, 10)
    morning.close()
    move_west(morning, 10)
    expect morning.overview().corrected_at is none
    move_west(morning, 20)
    expect morning.overview().corrected_at is not none
  })
}

fn move_west(morning: TestMorning, east: Offset) {
  west = morning.post("West")
  var moved = copy west.details
  moved.position.east = east
  _ = morning.team.leader.send(
    Server.posts.change(morning.id, west.id, Edit.of(west.details, moved))
  )
}

test "a leader deletes a morning that isn't needed" with test_tabs {
  play(() => {
    team = Team()
    morning = TestMorning(team)
    tab = team.leader.open_tab("/mornings/{morning.id}")
    tab.click("Edit the morning")
    tab.click("Delete morning")
    tab.click("Delete")
    expect tab.address() == "/" and tab.is_visible("No mornings yet")
    expect team.ann.send(Server.mornings.list()).is_empty()
    expect morning.report(team.ann, heard(540, 45)) fails e
      and e.message == "You have no post in that morning."
  })
}

test "a morning isn't deleted or changed by a listener, or deleted once it has songs or is closed" {
  play(() => {
    team = Team()
    morning = TestMorning(team)
    (id, details) = (morning.id, morning.overview().details)
    deleting = Server.mornings.delete(id, Seen.of(details))
    changing = Server.mornings.change(id, Edit.of(details, Details { ..details, declination: 5 }))
    expect team.ann.send(deleting) fails e and e.kind is :forbidden
    expect team.ann.send(changing) fails e and e.kind is :forbidden

    morning.report(team.ann, heard(540, 45))
    expect team.leader.send(deleting) fails e and e.message.starts_with("Songs have been reported")
    morning.close()
    expect team.leader.send(deleting) fails e and e.message.starts_with("This morning is closed")
  })
}
