import server/scenarios
import ../share/units { Point }
import ./account { joined }
import ./helpers/hearings { heard }
import ./helpers/team { Team }
import ./helpers/test_morning { TestMorning, morning_details }
import ./main { play }
import ./mornings { Details }
import ./set_aside { BearingId }

with scenarios

test "nobody gets the results until the morning is closed, and a stranger never does" {
  play(() => {
    (team, stranger) = (Team(), joined("mal"))
    morning = TestMorning(team)
    morning.report(team.ann, heard(540, 45))
    asking = Server.results.of(morning.id)
    for person in [copy team.leader, copy team.ann, copy team.bo] {
      expect person.send(asking) fails e
        and e.message == "The bearings are hidden until the leader closes the morning."
    }

    expect stranger.send(asking) fails e and e.kind is :not_found
    morning.close()
    expect stranger.send(asking) fails e and e.kind is :not_found
    for person in [copy team.leader, copy team.ann, copy team.bo] {
      expect person.send(asking).bearings.map(it => it.bearing) == [heard(540, 45)]
    }
  })
}

test "bearings are crossed from their own posts, across the turn of the hour" {
  play(() => {
    team = Team()
    morning = TestMorning(team)
    morning.report(team.cy, heard(700, 180))
    morning.report(team.ann, heard(601, 0))
    morning.report(team.bo, heard(559, 315))
    morning.close()

    results = team.cy.send(Server.results.of(morning.id))
    expect results.bearings.map(it => results.posts[it.post].details.name)
      == ["East", "West", "North"]
    point = Point { east: 0, north: 400 }
    expect results.crossings
      == [PlottedCrossing { first: 0, second: 1, support: [], point, angle: 45 }]
  })
}

test "a morning's declination turns its bearings, which never cross another morning's" {
  play(() => {
    team = Team()
    first = TestMorning(team)
    first.report(team.cy, heard(540, 180))
    first.close()

    details = Details { ..morning_details("Mantadia"), declination: -15 }
    second = TestMorning { team, id: team.leader.send(Server.mornings.plan(details)) }
    for post in first.overview().posts {
      team.leader.send(Server.posts.add(second.id, post.details))
    }

    second.report(team.ann, heard(540, 60))
    second.report(team.bo, heard(540, 330))
    second.close()
    point = Point { east: 200, north: 200 }
    expect team.ann.send(Server.results.of(second.id)).crossings
      == [PlottedCrossing { first: 0, second: 1, support: [], point, angle: 90 }]
  })
}

test "once the earliest bearing is set aside, a crossing still names its own bearings" {
  play(() => {
    team = Team()
    morning = TestMorning(team)
    morning.report(team.cy, heard(542, 180))
    morning.report(team.cy, heard(539, 200))
    morning.report(team.bo, heard(540, 315))
    morning.report(team.ann, heard(541, 45))
    echo = morning.bearings_of(team.cy)[1].id
    morning.close()
    doubted = BearingId { morning_id: morning.id, post_id: morning.post("North").id, id: echo }
    team.leader.send(Server.set_aside.add(doubted, "An echo"))

    results = team.ann.send(Server.results.of(morning.id))
    expect results.set_aside.map(it => it.bearing) == [heard(539, 200)]
    expect results.bearings.map(it => it.bearing)
      == [heard(540, 315), heard(541, 45), heard(542, 180)]
    point = Point { east: 200, north: 200 }
    expect results.crossings == [
      PlottedCrossing { first: 0, second: 1, support: [2], point, angle: 90 },
      PlottedCrossing { first: 0, second: 2, support: [1], point, angle: 45 },
      PlottedCrossing { first: 1, second: 2, support: [0], point, angle: 45 },
    ]
  })
}
