// A morning, and what scenes do in it.
import calls { Edit, Seen }
import time
import server/scenarios { TestClient }
import ../../share/bearing { Bearing, Declination }
import ../../share/units { Offset, Position }
import ../bearings { OwnBearing }
import ../mornings { Details, Overview }
import ../people { id_of }
import ../posts { PostDetails, ShownPost }
import ./team { Team }

pub data TestMorning { team: Team, id: Text }

// Plans one for today, in which Ann listens at West, Bo at East and Cy at North. They'd hear a
// group that's 200 m east and 200 m north of camp at 45°, 315° and 180°.
pub fn TestMorning.new(team: Team) -> TestMorning {
  leader = team.leader
  id = leader.send(Server.mornings.plan(morning_details("Maromizaha")))
  leader.send(Server.posts.add(id, post_at("West", 0, 0, id_of(leader, "ann"))))
  leader.send(Server.posts.add(id, post_at("East", 400, 0, id_of(leader, "bo"))))
  leader.send(Server.posts.add(id, post_at("North", 200, 600, id_of(leader, "cy"))))
  TestMorning { team, id }
}

pub fn TestMorning.overview(self) -> Overview { @team.leader.send(Server.mornings.overview(@id)) }

pub fn TestMorning.post(self, name: Str) -> ShownPost {
  copy (@overview().posts.first_where(post => post.details.name == name) else panic("no such post"))
}

// The id of the post that their screen would show, which is blank if they have none.
pub fn TestMorning.post_id(self, person: TestClient) -> Text {
  own = person.send(Server.mornings.overview(@id)).my_post catch _ { none }
  copy (own?.id else "")
}

pub fn TestMorning.report(self, listener: TestClient, bearing: Bearing) {
  listener.send(Server.bearings.report(@id, @post_id(listener), bearing))
}

pub fn TestMorning.finish(self, listener: TestClient) {
  listener.send(Server.bearings.set_finished(@id, @post_id(listener), true))
}

pub fn TestMorning.bearings_of(self, listener: TestClient) -> List<OwnBearing> {
  listener.send(Server.bearings.mine(@id))
}

// Takes Ann off West, and gives her a new post that's 5 km away.
pub fn TestMorning.move_ann(self) {
  (id, west) = (@id, @post("West"))
  _ = @team.leader.send(
    Server.posts.change(id, west.id, Edit.of(west.details, post_at("West", 0, 0)))
  )
  @team.leader.send(Server.posts.add(id, post_at("Far", 5000, 0, west.details.listener_id)))
}

pub fn TestMorning.move_posts_east(self, meters: Int) {
  for post in @overview().posts {
    var moved = copy post.details
    moved.position.east += meters
    _ = @team.leader.send(Server.posts.change(@id, post.id, Edit.of(post.details, moved)))
  }
}

pub fn TestMorning.close(self) {
  @team.leader.send(Server.mornings.close(@id, Seen.of(@overview().still_listening)))
}

pub fn morning_on(date: Str, site: Str, declination: Declination = 0) -> Details {
  Details { date: time.Date.parse(date) else panic("that isn't a date"), site, declination }
}

// The date is the one on which scenes start.
pub fn morning_details(site: Str) -> Details { morning_on("2027-03-01", site) }

pub fn post_at(name: Str, east: Offset, north: Offset, listener_id: Text? = none) -> PostDetails {
  PostDetails { name, position: Position { east, north }, listener_id }
}
