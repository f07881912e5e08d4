// Every drawing and figure has to use a bearing's heading on the grid, and not its compass reading.
import calls { Edit }
import test_tabs { BrowserTab, css }
import server/scenarios
import ./helpers/hearings { heard }
import ./helpers/page { morning_csv }
import ./helpers/team { Team }
import ./helpers/test_morning { TestMorning }
import ./main { play }
import ./mornings { Details }

with scenarios

// On the grid, the first three are `closed_morning`'s song at 05:40, and the last points due east.
fn turned_morning(team: Team) -> TestMorning {
  morning = TestMorning(team)
  details = morning.overview().details
  change = Edit.of(details, Details { ..details, declination: -15 })
  _ = team.leader.send(Server.mornings.change(morning.id, change))
  morning.report(team.ann, heard(540, 60))
  morning.report(team.bo, heard(541, 330))
  morning.report(team.cy, heard(542, 199))
  morning.report(team.ann, heard(700, 105))
  morning
}

// It starts at West, and goes 1,320 units to the right.
const due_east: List<Text> = ["213.33", "520", "1533.33", "520"]

fn bold_ray(tab: BrowserTab) -> List<Text> {
  ["x1", "y1", "x2", "y2"].map(name => tab.attribute(css(".ray:not(.faint)"), name) else "")
}

test "a listener's latest song is the bold ray, turned by the declination" with test_tabs {
  play(() => {
    team = Team()
    morning = turned_morning(team)
    tab = team.ann.open_tab("/mornings/{morning.id}")
    expect tab.texts(css(".songs .reading")) == ["07:00 105°", "05:40 060°"]
    expect bold_ray(tab) == due_east
  })
}

test "the map, a crossing's card and the download allow for the declination" with test_tabs {
  play(() => {
    team = Team()
    morning = turned_morning(team)
    morning.close()
    tab = team.ann.open_tab("/mornings/{morning.id}")
    tab.click("Crossing at 200 m E, 200 m N")
    expect tab.texts(css(".crossing-card li"))[2] == "North at 05:42, 199° 4° off"
    tab.click("Show 07:00")
    expect bold_ray(tab) == due_east
    expect morning_csv(tab, "Bearings")[1] == "05:40,West,0,0,60,45,,"
  })
}
