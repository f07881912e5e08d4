import tasks
import test_tabs { becomes_true, css, wait }
import server/scenarios
import ./account { joined }
import ./helpers/hearings { heard }
import ./helpers/team { Team }
import ./helpers/test_morning { TestMorning, morning_details, post_at }
import ./main { play }
import ./mornings
import ./people { id_of, invited }

with scenarios

test "a listener sees a morning only while they have a post in it" {
  play(() => {
    (team, stranger) = (Team(), joined("mal"))
    morning = TestMorning(team)
    overview = Server.mornings.overview(morning.id)
    expect team.ann.send(overview).posts.map(it => it.listener else "") == ["ann", "bo", "cy"]
    expect team.ann.send(Server.mornings.list())[0].my_post == "West"
    expect stranger.send(Server.mornings.list()).is_empty()
    expect stranger.send(overview) fails e and e.kind is :not_found

    west = morning.post("West")
    team.leader.send(Server.posts.remove(morning.id, west.id, Seen.of(west.details)))
    expect team.ann.send(overview) fails e and e.kind is :not_found
  })
}

test "no two posts share a name, a spot or a listener, whether one is added or changed" {
  play(() => {
    team = Team()
    morning = TestMorning(team)
    north = morning.post("North")
    clashes = [
      (post_at(" WEST", 9, 9), "Another post already has that name."),
      (post_at("South", 400, 0), "East is already at that spot."),
      (post_at("South", 9, 9, id_of(team.leader, "ann")), "ann is already listening at West."),
    ]

    for (details, message) in clashes {
      changing = Server.posts.change(morning.id, north.id, Edit.of(north.details, details))
      expect team.leader.send(changing) fails e and e.message == message
      expect team.leader.send(Server.posts.add(morning.id, details)) fails e
        and e.message == message
    }
  })
}

test "a post can't be given to someone who has been disabled, or doesn't exist" {
  play(() => {
    (team, (_, leaver_id)) = (Team(), invited("di"))
    morning = TestMorning(team)
    team.leader.send(Server.people.set_disabled(leaver_id, true))
    for id in [leaver_id, "nobody"] {
      expect team.leader.send(Server.posts.add(morning.id, post_at("South", 9, 9, id))) fails e
        and e.message.contains("disabled or removed")
    }
  })
}

test "an invitee can be given a post, and isn't deleted from under it" {
  play(() => {
    team = Team()
    morning = TestMorning(team)
    _ = team.leader.send(Server.people.invite("di", "di@example.com", :listener))
    di_id = id_of(team.leader, "di")
    team.leader.send(Server.posts.add(morning.id, post_at("South", 9, 9, di_id)))
    expect team.leader.send(Server.people.withdraw(di_id)) fails e
      and e.message.starts_with("They have a post in a morning.")

    south = morning.post("South")
    team.leader.send(Server.posts.remove(morning.id, south.id, Seen.of(south.details)))
    team.leader.send(Server.people.withdraw(di_id))
  })
}

test "a morning takes twelve posts, and no more" {
  play(() => {
    team = Team()
    morning = TestMorning(team)
    for n in 4..=12 {
      team.leader.send(Server.posts.add(morning.id, post_at("{n}", n, n)))
    }

    expect team.leader.send(Server.posts.add(morning.id, post_at("13", 13, 13))) fails e
      and e.message == "A morning can have up to 12 posts."

    next = team.leader.send(Server.mornings.plan(morning_details("Mantadia"), morning.id))
    expect team.leader.send(Server.mornings.overview(next)).posts.size == 12
  })
}

test "of three posts that are given to one listener at once, just one is" {
  play(() => {
    (team, (_, di_id)) = (Team(), invited("di"))
    morning = TestMorning(team)
    simulate(only: [], () => {
      replies = tasks.map_index(3, n => {
        team.leader.post_call(Server.posts.add(morning.id, post_at("{n}", n, 9, di_id)))
      })

      expect replies.count(reply => reply.status() == 200) == 1
      expect replies.count(reply => reply.contains("di is already listening")) == 2
    })
  })
}

test "a post that another leader has changed isn't changed or removed from an old screen" {
  play(() => {
    team = Team()
    morning = TestMorning(team)
    west = morning.post("West")
    moving = Server.posts.change(morning.id, west.id, Edit.of(west.details, post_at("W", 1, 1)))
    _ = team.leader.send(moving)
    stale = Edit.of(west.details, post_at("West", 2, 2))
    expect team.leader.send(Server.posts.change(morning.id, west.id, stale)) fails e
      and e.code == "changed_elsewhere"
    expect team.leader.send(Server.posts.remove(morning.id, west.id, Seen.of(west.details))) fails e
      and e.code == "changed_elsewhere"
  })
}

// ## Through the page

test "a leader adds a post, corrects it and removes it" with test_tabs {
  play(() => {
    (team, _) = (Team(), joined("di"))
    morning = TestMorning(team)
    tab = team.leader.open_tab("/mornings/{morning.id}")
    tab.click("Add a post")
    expect tab.texts(css("dialog .hint"))
      == ["For a post that's west or south of camp, enter a negative distance."]
    tab.type("Name", "South")
    tab.type("East of camp (m)", "-1250")
    tab.type("North of camp (m)", "30")
    tab.click("Add post")
    last_row = css(".posts tbody tr:nth-child(4 of :has(.post-name)) td")
    expect tab.texts(last_row)[..4] == ["South", "Nobody yet", "-1,250 m", "30 m"]

    tab.click("Edit South")
    tab.type("North of camp (m)", "-30")
    tab.type("Listener", "di (di@example.com)")
    tab.click("Save")
    expect tab.texts(last_row)[..4] == ["South", "di", "-1,250 m", "-30 m"]

    tab.click("Edit South")
    tab.click("Remove post")
    expect tab.texts(css(".posts .post-name")) == ["West", "East", "North"]
  })
}

// The posts span 600 m from south to north, which is drawn as 440 units around (360, 300).
test "the plan draws each post where it is, and camp" with test_tabs {
  play(() => {
    team = Team()
    morning = TestMorning(team)
    tab = team.leader.open_tab("/mornings/{morning.id}")
    place = "transform"
    expect tab.attribute(css(".grid-map .camp"), place) == "translate(213.33 520)"
    expect tab.attribute(css(".grid-map .post", text: "East"), place) == "translate(506.67 520)"
    expect tab.attribute(css(".grid-map .post", text: "North"), place) == "translate(360 80)"
    expect tab.attribute(css(".lines text", text: "-200"), "x") == "66.67"
    expect tab.texts(css(".lines text[y='76']")) == ["600"]
    expect tab.is_visible("North is up. Each square is 100 m.")
  })
}

test "a mistake in a post is explained, and what was typed stays" with test_tabs {
  play(() => {
    team = Team()
    morning = TestMorning(team)
    tab = team.leader.open_tab("/mornings/{morning.id}")
    tab.click("Edit North")
    tab.type("East of camp (m)", "60000")
    tab.click("Save")
    expect tab.is_visible("Enter whole meters, from -50,000 to 50,000.")
    tab.type("East of camp (m)", "600")
    tab.type("Listener", "ann (ann@example.com)")
    tab.click("Save")
    expect tab.is_visible("ann is already listening at West.")
    expect tab.value("East of camp (m)") == "600"
  })
}

test "a post whose first song comes as its listener is being changed can still be moved"
    with test_tabs {
  play(() => {
    team = Team()
    morning = TestMorning(team)
    tab = team.leader.open_tab("/mornings/{morning.id}")
    tab.click("Edit West")
    tab.type("Listener", "Nobody yet")
    tab.type("East of camp (m)", "-50")
    morning.report(team.ann, heard(540, 45))
    expect becomes_true(15s, () => tab.is_disabled(css("dialog select")))
    wait(1s)
    tab.click("Save")
    expect morning.post("West").details.position.east == -50
      and morning.post("West").listener == "ann"
  })
}

// Closing the morning locks it too, but that replaces the screen, and its dialog with it.
test "a locked listener is always the saved one, and the rest of the form saves" with test_tabs {
  choice = each("Nobody yet", "ann (ann@example.com)", "Admin (admin@example.com)")
  is_handed_over_first = each(false, true)
  play(() => {
    team = Team()
    morning = TestMorning(team)
    (tab, west) = (team.leader.open_tab("/mornings/{morning.id}"), morning.post("West"))
    tab.click("Edit West")
    tab.type("Listener", choice)
    tab.type("Name", "Ridge")

    (name, listener) = if is_handed_over_first { ("di", joined("di")) } else { ("ann", team.ann) }
    saved = post_at("West", 0, 0, id_of(team.leader, name))
    _ = team.leader.send(Server.posts.change(morning.id, west.id, Edit.of(west.details, saved)))
    morning.report(listener, heard(540, 45))
    wait(5s)
    expect tab.is_disabled(css("dialog select"))
    expect tab.value(css("dialog select")) == saved.listener_id

    // The first press only points out someone else's change.
    if is_handed_over_first { tab.click("Save") }
    tab.click("Save")
    expect morning.post("Ridge").listener == name
  })
}

test "a listener finds their morning, and can't edit its posts" with test_tabs {
  play(() => {
    team = Team()
    morning = TestMorning(team)
    tab = team.bo.open_tab("/")
    expect tab.texts(css(".summary p")) == ["Mar 1, 2027 · 3 posts", "Your post: East"]
    tab.click("Maromizaha")
    tab.click("All posts")
    expect tab.texts(css(".posts .post-name")) == ["West", "East", "North"]
    expect not tab.is_visible("Add a post") and not tab.is_visible("Edit East")

    (id, east) = (morning.id, morning.post("East"))
    moved = post_at("East", 9, 9)
    expect team.bo.send(Server.posts.add(id, moved)) fails e and e.kind is :forbidden
    expect team.bo.send(Server.posts.change(id, east.id, Edit.of(east.details, moved))) fails e
      and e.kind is :forbidden
    expect team.bo.send(Server.posts.remove(id, east.id, Seen.of(east.details))) fails e
      and e.kind is :forbidden
  })
}
