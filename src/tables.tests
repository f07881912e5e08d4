// A closed morning's tables and downloads, through the page. `closed_morning` has the figures.
import test_tabs { BrowserTab, css, wait }
import server/scenarios
import ./helpers/hearings { heard }
import ./helpers/page { column, morning_csv }
import ./helpers/sample_mornings { closed_morning, listen_on }
import ./helpers/team { Team }
import ./helpers/test_morning { TestMorning }
import ./main { play }

with scenarios

test "the table of crossings has each one's figures, and leads to the map" with test_tabs {
  play(() => {
    team = Team()
    morning = closed_morning(team)
    tab = team.ann.open_tab("/mornings/{morning.id}?tab=crossings")
    expect column(tab, 1) == ["05:40", "05:40", "05:41", "06:10"]
    expect column(tab, 2) == ["West × East", "West × North", "East × North", "West × East"]
    expect column(tab, 3) == ["200 m", "170 m", "174 m", "0 m"]
    expect column(tab, 4) == ["200 m", "170 m", "226 m", "400 m"]
    expect column(tab, 5) == ["90°", "41°", "49°", "45°"]
    expect column(tab, 6) == ["North", "East", "West", "None"]

    tab.click("Show East × North at 05:41 on the map")
    expect tab.texts(css(".crossing-card h2")) == ["174 m E, 226 m N"]
    expect tab.attribute(css(".chosen"), "aria-label") == "Crossing at 174 m E, 226 m N"
  })
}

test "the table of bearings counts each one's crossings" with test_tabs {
  play(() => {
    team = Team()
    morning = closed_morning(team)
    tab = team.ann.open_tab("/mornings/{morning.id}")
    tab.click("Bearings")
    expect column(tab, 1)[..6] == ["05:40", "05:41", "05:42", "06:10", "06:10", "06:11"]
    expect column(tab, 2)[..6] == ["West", "East", "North", "West", "East", "North"]
    expect column(tab, 3)[..6] == ["045°", "315°", "184°", "000°", "315°", "090°"]
    expect column(tab, 5) == ["2", "2", "2", "1", "1", "0", "0", "0", "0", "0"]
  })
}

// The time and the post or posts of each row that a search leaves.
fn found(tab: BrowserTab, search: Str) -> List<Text> {
  tab.type(css("[type=search]"), search)
  wait(1s)
  tab.texts(css("tbody tr:has(td:nth-child(2)) td:nth-child(-n+2)"))
}

test "a search finds a plain number, a note, a time or a supporting post" with test_tabs {
  play(() => {
    team = Team()
    morning = listen_on(TestMorning(team), 1, [(540, 45, 315, 180)])
    morning.report(team.ann, heard(610, 0, "Faint duet"))
    morning.report(team.bo, heard(610, 315))
    morning.close()
    tab = team.ann.open_tab("/mornings/{morning.id}?tab=bearings")
    expect found(tab, "315") == ["05:40", "East", "06:10", "East"]
    expect found(tab, "45") == ["05:40", "West"]
    expect found(tab, "duet") == ["06:10", "West"]
    expect found(tab, "045").is_empty() and found(tab, "45°").is_empty()

    tab.click(css("[role=tab]", text: "Crossings"))
    expect found(tab, "06:10") == ["06:10", "West × East"]
    expect column(tab, 3) == ["0 m"] and column(tab, 4) == ["400 m"]
    expect found(tab, "North")
      == ["05:40", "West × East", "05:40", "West × North", "05:40", "East × North"]
  })
}

test "the downloads have what the screens show" with test_tabs {
  play(() => {
    team = Team()
    morning = closed_morning(team)
    tab = team.bo.open_tab("/mornings/{morning.id}")
    expect morning_csv(tab, "Likely groups") == ["group,east_m,north_m,sang_at", "1,186,201,05:40"]
    expect morning_csv(tab, "Crossings")[3..]
      == ["05:41,East × North,174,226,49,West", "06:10,West × East,0,400,45,"]
    expect morning_csv(tab, "Bearings")[1..3]
      == ["05:40,West,0,0,45,45,duet,", "05:41,East,400,0,315,315,,"]
    expect tab.downloads()[0].name == "Maromizaha 2027-03-01 groups.csv"
  })
}

test "songs two minutes apart keep their own times, in the list and in the download"
    with test_tabs {
  play(() => {
    team = Team()
    morning = TestMorning(team)
    for bearing in [heard(540, 45), heard(542, 47)] { morning.report(team.ann, bearing) }
    for bearing in [heard(540, 315), heard(542, 315)] { morning.report(team.bo, bearing) }
    for bearing in [heard(540, 182), heard(542, 180)] { morning.report(team.cy, bearing) }
    morning.close()
    tab = team.bo.open_tab("/mornings/{morning.id}")
    expect tab.texts(css(".groups small")) == ["Sang at 05:40, 05:42"]
    expect tab.texts(css(".groups b")) == ["198 m E, 197 m N"]
    expect morning_csv(tab, "Likely groups")[1..] == ["1,198,197,05:40 05:42"]
  })
}

test "a download keeps a negative distance as a number, and a note from being a formula"
    with test_tabs {
  play(() => {
    team = Team()
    morning = TestMorning(team)
    morning.report(team.ann, heard(540, 270, "=1+1"))
    morning.report(team.cy, heard(540, 225))
    morning.close()
    tab = team.bo.open_tab("/mornings/{morning.id}")

    // A row that has a sign in it is quoted.
    expect morning_csv(tab, "Crossings")[1] == `"05:40","West × North","-400","0","45",""`
    expect morning_csv(tab, "Bearings")[1] == `"05:40","West","0","0","270","270","'=1+1",""`
  })
}
