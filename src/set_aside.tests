import test_tabs { becomes_true, css }
import server/scenarios
import ./helpers/hearings { heard }
import ./helpers/page { morning_csv }
import ./helpers/sample_mornings { closed_morning, listen_on }
import ./helpers/team { Team }
import ./helpers/test_morning { TestMorning }
import ./main { play }

with scenarios

test "a bearing that's set aside leaves the map, stays on record, and can be restored"
    with test_tabs {
  play(() => {
    team = Team()
    morning = closed_morning(team)
    camp = team.leader.open_tab("/mornings/{morning.id}?tab=bearings")
    west = team.ann.open_tab("/mornings/{morning.id}")
    west.click("Crossing at 170 m E, 170 m N")
    camp.click("Set aside North at 05:42, 184°")
    camp.type("Reason", "An echo")
    camp.click(css("dialog button", text: "Set aside"))

    // North's two crossings go, and so does its support for the third.
    expect becomes_true(15s, () => west.texts(css(".stats dd")) == ["9", "2", "0"])
    expect west.count(css(".ray.post-2")) == 1 and west.is_visible("0 likely groups")
    expect west.is_visible("The map leaves out 1 bearing that a leader set aside.")
    expect west.count(css(".chosen, .crossing-card")) == 0
    expect west.has_text(css(".badge"), "Corrected")
    west.click("Bearings")
    expect west.is_visible("Set aside: An echo") and west.count(css("tbody button")) == 0
    expect morning_csv(west, "Bearings")[3] == "05:42,North,200,600,184,184,,An echo"

    camp.click("Restore North at 05:42, 184°")
    camp.click("Map")
    expect camp.texts(css(".stats dd")) == ["10", "4", "3"]
  })
}

test "a morning whose bearings are all set aside still has its map, and isn't called silent"
    with test_tabs {
  play(() => {
    team = Team()
    morning = listen_on(TestMorning(team), 1, [(540, 45, 315, 180)])
    morning.close()
    for listener in [copy team.ann, copy team.bo, copy team.cy] {
      (post_id, id) = (morning.post_id(listener), copy morning.bearings_of(listener)[0].id)
      team.leader.send(
        Server.set_aside.add(BearingId { morning_id: morning.id, post_id, id }, "An echo")
      )
    }

    tab = team.leader.open_tab("/mornings/{morning.id}")
    expect tab.count(css(".grid-map .post")) == 3 and tab.count(css(".ray")) == 0
    expect tab.texts(css(".stats dd")) == ["0", "0", "0"] and tab.is_visible("0 likely groups")
    expect tab.is_visible("The map leaves out 3 bearings that a leader set aside.")
    expect not tab.is_visible("A silent morning")
  })
}

test "a bearing is set aside by a leader, after closing, and once" {
  play(() => {
    team = Team()
    morning = TestMorning(team)
    morning.report(team.ann, heard(540, 45))
    id = morning.bearings_of(team.ann)[0].id
    bearing = BearingId { morning_id: morning.id, post_id: morning.post("West").id, id }
    setting_aside = Server.set_aside.add(bearing, "An echo")
    expect team.leader.send(setting_aside) fails e
      and e.message.ends_with("once the morning is closed.")

    morning.close()
    expect team.ann.send(setting_aside) fails e and e.kind is :forbidden
    team.leader.send(setting_aside)
    expect team.leader.send(setting_aside) fails e
      and e.message == "That bearing is already set aside."
    expect team.ann.send(Server.set_aside.restore(bearing)) fails e and e.kind is :forbidden
  })
}
