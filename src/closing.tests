// Finishing at a post, and closing the morning.
import calls { Edit, Seen }
import tasks
import test_tabs { becomes_true, css }
import server/scenarios { kill, start }
import ./bearings
import ./helpers/hearings { heard }
import ./helpers/team { Team }
import ./helpers/test_morning { TestMorning, post_at }
import ./main { play }
import ./mornings
import ./people { id_of }
import ./posts

with scenarios

test "a closed morning takes no more bearings or changes to them, even after a restart" {
  play(() => {
    team = Team()
    morning = TestMorning(team)
    morning.report(team.ann, heard(540, 45))
    (id, song) = (morning.id, copy morning.bearings_of(team.ann)[0])
    morning.close()
    kill()
    start([])

    refusal = "The leader has closed this morning, so its bearings can't be changed."
    correcting = Server.bearings.correct(id, song.id, Edit.of(song.bearing, heard(540, 50)))
    expect morning.report(team.ann, heard(541, 45)) fails e and e.message == refusal
    expect team.ann.send(correcting) fails e and e.message == refusal
    expect team.ann.send(Server.bearings.withdraw(id, Seen.of(song))) fails e
      and e.message == refusal
    expect morning.finish(team.ann) fails e and e.message == refusal
    expect morning.close() fails e and e.message == "This morning has already been closed."
  })
}

test "a closed morning keeps its posts and their listeners" {
  play(() => {
    team = Team()
    morning = TestMorning(team)
    (id, west) = (morning.id, morning.post("West"))
    morning.close()

    refusal = "This morning is closed, so it keeps its posts and their listeners."
    emptying = Server.posts.change(id, west.id, Edit.of(west.details, post_at("West", 0, 0)))
    expect team.leader.send(emptying) fails e and e.message == refusal
    expect team.leader.send(Server.posts.add(id, post_at("South", 9, 9))) fails e
      and e.message == refusal
    expect team.leader.send(Server.posts.remove(id, west.id, Seen.of(west.details))) fails e
      and e.message == refusal
  })
}

test "a listener can't close the morning" {
  play(() => {
    team = Team()
    morning = TestMorning(team)
    closing = Server.mornings.close(morning.id, Seen.of(morning.overview().still_listening))
    expect team.ann.send(closing) fails e and e.kind is :forbidden
  })
}

test "only a leader sees how many songs each post has, until the morning is closed" {
  play(() => {
    team = Team()
    morning = TestMorning(team)
    morning.report(team.ann, heard(540, 45))
    overview = Server.mornings.overview(morning.id)
    expect team.leader.send(overview).posts.map(it => it.song_count else -1) == [1, 0, 0]
    expect team.bo.send(overview).posts.all(it => it.song_count is none)
    morning.close()
    expect team.bo.send(overview).posts.map(it => it.song_count else -1) == [1, 0, 0]
  })
}

test "a leader who has a post sees the counts, and a listener sees that a post has started again" {
  play(() => {
    team = Team()
    morning = TestMorning(team)
    camp = post_at("Camp", 9, 9, id_of(team.leader, "admin"))
    team.leader.send(Server.posts.add(morning.id, camp))
    overview = Server.mornings.overview(morning.id)
    morning.finish(team.ann)
    expect team.bo.send(overview).posts.map(it => it.is_finished) == [true, false, false, false]
    morning.report(team.ann, heard(540, 45))
    expect team.bo.send(overview).posts.all(it => not it.is_finished)
    expect team.leader.send(overview).posts.map(it => it.song_count else -1) == [1, 0, 0, 0]
  })
}

test "the morning isn't closed on a listener who has started again since the leader looked" {
  play(() => {
    team = Team()
    morning = TestMorning(team)
    team.leader.send(Server.posts.add(morning.id, post_at("Empty", 9, 9)))
    morning.finish(team.ann)
    seen = morning.overview().still_listening
    expect seen == ["East", "North"]

    morning.report(team.ann, heard(540, 45))
    expect team.leader.send(Server.mornings.close(morning.id, Seen.of(seen))) fails e
      and e.message.starts_with("A post has just finished or started again")
    expect morning.overview().closed_at is none
  })
}

test "a post stays finished when it's moved, but not when it's given to someone else" {
  play(() => {
    team = Team()
    morning = TestMorning(team)
    (id, west) = (morning.id, morning.post("West"))
    morning.finish(team.ann)
    moved = post_at("West", 9, 9, west.details.listener_id)
    _ = team.leader.send(Server.posts.change(id, west.id, Edit.of(west.details, moved)))
    expect morning.overview().still_listening == ["East", "North"]

    handed_over = post_at("West", 9, 9, id_of(team.leader, "admin"))
    _ = team.leader.send(Server.posts.change(id, west.id, Edit.of(moved, handed_over)))
    expect morning.overview().still_listening == ["West", "East", "North"]
  })
}

test "a song that races the closing is either kept or refused, and its listener knows which" {
  play(() => {
    team = Team()
    morning = TestMorning(team)
    closing = Server.mornings.close(morning.id, Seen.of(morning.overview().still_listening))
    listeners = [copy team.ann, copy team.bo, copy team.cy]
    post_ids = listeners.map(it => morning.post_id(it))
    simulate(only: [], () => {
      replies = tasks.map_index(4, n => {
        if n == 3 { return team.leader.post_call(closing) }
        listeners[n].post_call(Server.bearings.report(morning.id, post_ids[n], heard(540, 45)))
      })

      expect replies[3].status() == 200
      for n, listener in listeners {
        is_kept = morning.bearings_of(listener).size == 1
        expect is_kept == (replies[n].status() == 200)
        expect is_kept or replies[n].contains("The leader has closed this morning")
      }
    })
  })
}

// ## Through the page

test "the leader watches the posts finish, and is warned of one that hasn't" with test_tabs {
  play(() => {
    team = Team()
    morning = TestMorning(team)
    address = "/mornings/{morning.id}"
    (camp, west) = (team.leader.open_tab(address), team.ann.open_tab(address))
    for began in [540, 550] { morning.report(team.ann, heard(began, 45)) }
    morning.report(team.cy, heard(540, 180))
    west.click("I've reported everything I heard")
    morning.finish(team.bo)
    statuses = css(".posts .status")
    expect becomes_true(15s, () => camp.texts(statuses) == ["Finished", "Finished", "Listening"])
    expect camp.texts(css(".posts td:nth-child(5)")) == ["2", "0", "1"]
    expect not west.is_visible("Close the morning")

    camp.click("Close the morning")
    expect camp.has_text(css("dialog"), "North hasn't finished.")
    camp.click("Cancel")
    expect morning.overview().closed_at is none

    camp.click("Close the morning")
    camp.click("Close and reveal")
    expect camp.is_visible("Closed") and not camp.is_visible("Close the morning")
    expect becomes_true(15s, () => west.is_visible("Closed")) and not west.is_visible("Report song")
  })
}

test "a listener whose song arrives after the closing is told that it wasn't kept" with test_tabs {
  play(() => {
    team = Team()
    morning = TestMorning(team)
    tab = team.ann.open_tab("/mornings/{morning.id}")
    tab.type("Song began at", "05:40")
    tab.type("Compass bearing (°)", "45")
    tab.set_network(:late_request(2s))
    tab.click("Report song")
    morning.close()
    expect becomes_true(15s, () => tab.has_text(css("body"), "The leader has closed this morning"))
    expect morning.bearings_of(team.ann).is_empty()
  })
}

test "a post that has bearings can still be moved, but not removed or handed over" with test_tabs {
  play(() => {
    team = Team()
    morning = TestMorning(team)
    morning.report(team.ann, heard(540, 45))
    tab = team.leader.open_tab("/mornings/{morning.id}")
    tab.click("Edit West")
    expect tab.is_disabled(css("dialog select")) and not tab.is_visible("Remove post")
    tab.type("East of camp (m)", "-50")
    tab.click("Save")
    expect morning.post("West").details.position.east == -50
      and morning.post("West").listener == "ann"
  })
}
