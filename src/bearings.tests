import tasks
import time
import server/scenarios { kill, start, wait }
import ./account { joined }
import ./helpers/hearings { heard }
import ./helpers/team { Team }
import ./helpers/test_morning { TestMorning, post_at }
import ./main { play }
import ./mornings { Details }
import ./people { id_of }
import ./posts

with scenarios

test "each listener gets just their own bearings, with the latest song first" {
  play(() => {
    team = Team()
    morning = TestMorning(team)
    for began in [559, 601, 540] { morning.report(team.ann, heard(began, 45)) }
    morning.report(team.bo, heard(540, 315))
    expect morning.bearings_of(team.ann).map(it => it.bearing)
      == [heard(601, 45), heard(559, 45), heard(540, 45)]
    expect morning.bearings_of(team.bo).map(it => it.bearing) == [heard(540, 315)]
  })
}

test "a correction changes every part of its song, and an old screen can't then withdraw it" {
  play(() => {
    team = Team()
    morning = TestMorning(team)
    morning.report(team.ann, heard(540, 45, "duet"))
    morning.report(team.ann, heard(530, 10))
    (id, song) = (morning.id, copy morning.bearings_of(team.ann)[0])
    corrected = heard(604, 54, "solo")
    _ = team.ann.send(Server.bearings.correct(id, song.id, Edit.of(song.bearing, corrected)))
    expect team.ann.send(Server.bearings.withdraw(id, Seen.of(song))) fails e and e.kind is :invalid
    expect morning.bearings_of(team.ann).map(it => it.bearing) == [corrected, heard(530, 10)]
  })
}

test "nobody reports without a post, or touches another post's bearing" {
  play(() => {
    team = Team()
    morning = TestMorning(team)
    morning.report(team.ann, heard(540, 45))
    anns = copy morning.bearings_of(team.ann)[0]
    correcting = Server.bearings.correct(morning.id, anns.id, Edit.of(anns.bearing, heard(540, 9)))
    withdrawing = Server.bearings.withdraw(morning.id, Seen.of(anns))
    expect team.bo.send(correcting) fails e and e.kind is :not_found
    expect team.bo.send(withdrawing) fails e and e.kind is :not_found
    for outsider in [copy team.leader, joined("mal")] {
      expect morning.report(outsider, heard(541, 9)) fails e and e.kind is :forbidden
      expect outsider.send(correcting) fails e and e.kind is :forbidden
      expect outsider.send(withdrawing) fails e and e.kind is :forbidden
    }

    expect morning.bearings_of(team.ann) == [anns]
  })
}

test "a listener can't report or finish at another's post by naming it" {
  play(() => {
    team = Team()
    morning = TestMorning(team)
    (id, west, before) = (morning.id, morning.post("West"), morning.overview())
    expect team.bo.send(Server.bearings.report(id, west.id, heard(540, 45))) fails e
      and e.kind is :invalid
    expect team.bo.send(Server.bearings.set_finished(id, west.id, true)) fails e
      and e.kind is :invalid
    expect morning.overview() == before
  })
}

test "a leader can't take over or remove a post that has bearings" {
  play(() => {
    team = Team()
    morning = TestMorning(team)
    west = morning.post("West")
    morning.report(team.ann, heard(540, 45))
    taken = Edit.of(west.details, post_at("West", 0, 0, id_of(team.leader, "admin")))
    expect team.leader.send(Server.posts.change(morning.id, west.id, taken)) fails e
      and e.message == "This post has bearings, so it keeps its listener."
    removing = Server.posts.remove(morning.id, west.id, Seen.of(west.details))
    expect team.leader.send(removing) fails e
      and e.message == "This post has bearings, so it can't be removed."
  })
}

test "the same song isn't entered twice, whether north is written as 0 or 360" {
  play(() => {
    team = Team()
    morning = TestMorning(team)
    morning.report(team.ann, heard(540, 0))
    morning.report(team.ann, heard(541, 0))
    refusal = "You've already reported that song. If this is a second group, say so in the note."
    expect morning.report(team.ann, heard(540, 360)) fails e and e.message == refusal
    latest = copy morning.bearings_of(team.ann)[0]
    doubled = Edit.of(latest.bearing, heard(540, 0))
    expect team.ann.send(Server.bearings.correct(morning.id, latest.id, doubled)) fails e
      and e.message == refusal
  })
}

test "two groups that sing together from one direction are told apart by a note" {
  play(() => {
    team = Team()
    morning = TestMorning(team)
    morning.report(team.ann, heard(540, 45))
    morning.report(team.ann, heard(540, 45, "a second group, further off"))
    expect morning.bearings_of(team.ann).size == 2
  })
}

test "a post reports a hundred songs, and no more" {
  play(() => {
    team = Team()
    morning = TestMorning(team)
    for n in 0..100 { morning.report(team.ann, heard(600 + n / 2, n)) }
    expect morning.report(team.ann, heard(541, 0)) fails e
      and e.message == "A post can report up to 100 songs in a morning."
    morning.report(team.bo, heard(541, 0))
  })
}

test "a post reports ten songs in any five minutes, and no more" {
  play(() => {
    team = Team()
    morning = TestMorning(team)
    for n in 0..10 { morning.report(team.ann, heard(540 + n / 2, n)) }
    for began in [540, 542, 544] {
      expect morning.report(team.ann, heard(began, 90)) fails e
        and e.message == "A post can report up to 10 songs in any five minutes."
    }

    latest = copy morning.bearings_of(team.ann)[0]
    turned = Edit.of(latest.bearing, heard(544, 90))
    _ = team.ann.send(Server.bearings.correct(morning.id, latest.id, turned))
    for began in [539, 545] { morning.report(team.ann, heard(began, 90)) }
  })
}

test "tomorrow's songs are refused today, and yesterday's can be typed up from a notebook" {
  play(() => {
    team = Team()
    morning = TestMorning(team)
    details = Details { date: time.Date { year: 2027, month: 3, day: 2 }, site: "Mantadia" }
    tomorrow = team.leader.send(Server.mornings.plan(details))
    team.leader.send(Server.posts.add(tomorrow, morning.post("West").details))
    west_id = copy team.leader.send(Server.mornings.overview(tomorrow)).posts[0].id
    expect team.ann.send(Server.bearings.report(tomorrow, west_id, heard(540, 45))) fails e
      and e.message.starts_with("That time hasn't come yet.")

    wait(17h + 45m)  // It's now 05:45 in Madagascar, and 02:45 in UTC.
    team.ann.send(Server.bearings.report(tomorrow, west_id, heard(540, 45)))
    morning.report(team.ann, heard(540, 45))
  })
}

// It's just after 09:00 in UTC, and so just after 23:00 in the Line Islands.
test "a song is taken, or corrected, up to the latest time that it is anywhere" {
  play(() => {
    team = Team()
    morning = TestMorning(team)
    morning.report(team.ann, heard(2300, 45))
    song = copy morning.bearings_of(team.ann)[0]
    delaying = Server.bearings.correct(morning.id, song.id, Edit.of(song.bearing, heard(2302, 45)))
    expect morning.report(team.ann, heard(2302, 45)) fails e
      and e.message.starts_with("That time hasn't come yet.")
    expect team.ann.send(delaying) fails e and e.message.starts_with("That time hasn't come yet.")
  })
}

test "of three songs that race for a post's last place in five minutes, one gets it" {
  play(() => {
    team = Team()
    morning = TestMorning(team)
    for n in 0..9 { morning.report(team.ann, heard(540, n)) }
    west_id = morning.post_id(team.ann)
    simulate(only: [], () => {
      replies = tasks.map_index(3, n => {
        team.ann.post_call(Server.bearings.report(morning.id, west_id, heard(541 + n, 90)))
      })

      expect replies.count(reply => reply.status() == 200) == 1
      expect replies.count(reply => reply.contains("up to 10 songs in any five minutes")) == 2
      expect morning.bearings_of(team.ann).size == 10
    })
  })
}

test "a bearing outlasts a restart, and sending it again doesn't add another" {
  play(() => {
    team = Team()
    morning = TestMorning(team)
    same_call = team.ann.with_header("idempotency-key", "k1")
    morning.report(same_call, heard(540, 45))
    kill()
    start([])
    morning.report(same_call, heard(540, 45))
    expect morning.bearings_of(team.ann).map(it => it.bearing) == [heard(540, 45)]
  })
}

test "a bearing is saved once, even if the server crashes or its disk fails" {
  play(() => {
    team = Team()
    morning = TestMorning(team)
    same_call = team.ann.with_header("idempotency-key", "k1")
    west_id = morning.post_id(team.ann)
    _ = simulate(
      () => same_call.post_call(Server.bearings.report(morning.id, west_id, heard(540, 45)))
    )
    morning.report(same_call, heard(540, 45))
    expect morning.bearings_of(team.ann).map(it => it.bearing) == [heard(540, 45)]
  })
}
