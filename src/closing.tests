// Finishing at a post, and closing the morning.
import calls { Edit, Seen }
import tasks
import server/scenarios { kill, start }
import ../share/bearing { heard }
import ./bearings
import ./main { play }
import ./mornings
import ./posts
import ./team { Team, post_at }

with scenarios

test "a closed morning takes no more bearings or changes to them, even after a restart" {
  play(() => {
    team = Team()
    team.report(team.ann, heard(540, 45))
    (id, song) = (team.morning_id, copy team.bearings_of(team.ann)[0])
    team.close()
    kill()
    start([])

    refusal = "The leader has closed this morning, so its bearings can't be changed."
    correcting = Server.bearings.correct(id, song.id, Edit.of(song.bearing, heard(540, 50)))
    expect team.report(team.ann, heard(541, 45)) fails e and e.message == refusal
    expect team.ann.send(correcting) fails e and e.message == refusal
    expect team.ann.send(Server.bearings.withdraw(id, Seen.of(song))) fails e
      and e.message == refusal
    expect team.ann.send(Server.bearings.set_finished(id, true)) fails e and e.message == refusal
    expect team.close() fails e and e.message == "This morning has already been closed."
  })
}

test "a closed morning keeps its posts and their listeners" {
  play(() => {
    team = Team()
    (id, west) = (team.morning_id, team.post("West"))
    team.close()

    refusal = "This morning is closed, so it keeps its posts and their listeners."
    emptying = Server.posts.change(id, west.id, Edit.of(west.details, post_at("West", 0, 0)))
    expect team.leader.send(emptying) fails e and e.message == refusal
    expect team.leader.send(Server.posts.add(id, post_at("South", 9, 9))) fails e
      and e.message == refusal
    expect team.leader.send(Server.posts.remove(id, west.id, Seen.of(west.details))) fails e
      and e.message == refusal
  })
}

test "a listener can't close the morning" {
  play(() => {
    team = Team()
    closing = Server.mornings.close(team.morning_id, Seen.of(team.overview().still_listening))
    expect team.ann.send(closing) fails e and e.kind is :forbidden
  })
}

test "only a leader sees how many songs each post has, until the morning is closed" {
  play(() => {
    team = Team()
    team.report(team.ann, heard(540, 45))
    overview = Server.mornings.overview(team.morning_id)
    expect team.leader.send(overview).posts.map(it => it.song_count else -1) == [1, 0, 0]
    expect team.bo.send(overview).posts.all(it => it.song_count is none)
    team.close()
    expect team.bo.send(overview).posts.map(it => it.song_count else -1) == [1, 0, 0]
  })
}

test "the morning isn't closed on a listener who has started again since the leader looked" {
  play(() => {
    team = Team()
    team.leader.send(Server.posts.add(team.morning_id, post_at("Empty", 9, 9)))
    team.ann.send(Server.bearings.set_finished(team.morning_id, true))
    seen = team.overview().still_listening
    expect seen == ["East", "North"]

    team.report(team.ann, heard(540, 45))
    expect team.leader.send(Server.mornings.close(team.morning_id, Seen.of(seen))) fails e
      and e.message.starts_with("A post has just finished or started again")
    expect team.overview().closed_at is none
  })
}

test "a song that races the closing is either kept or refused, and its listener knows which" {
  play(() => {
    simulate(only: [], () => {
      team = Team()
      closing = Server.mornings.close(team.morning_id, Seen.of(team.overview().still_listening))
      listeners = [copy team.ann, copy team.bo, copy team.cy]
      replies = tasks.map_index(4, n => {
        if n == 3 { return team.leader.post_call(closing) }
        listeners[n].post_call(Server.bearings.report(team.morning_id, heard(540, 45)))
      })

      expect replies[3].status() == 200
      for n, listener in listeners {
        is_kept = team.bearings_of(listener).size == 1
        expect is_kept == (replies[n].status() == 200)
        expect is_kept or replies[n].contains("The leader has closed this morning")
      }
    })
  })
}
