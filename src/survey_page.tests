// Surveys, through the page.
import calls { Edit, Seen }
import test_tabs { BrowserTab, becomes_true, css }
import server/scenarios
import ./helpers/page { column, survey_csv }
import ./helpers/sample_mornings { listen_on }
import ./helpers/team { Team }
import ./helpers/test_morning { TestMorning }
import ./helpers/test_survey { TestSurvey, group_at, march_survey, survey_of }
import ./main { play }
import ./mornings

with scenarios

fn opened(survey: TestSurvey) -> BrowserTab { survey.team.leader.open_tab("/surveys/{survey.id}") }

fn totals(tab: BrowserTab) -> List<Text> { tab.texts(css(".stats dd")) }

fn choose_morning(tab: BrowserTab, label: Str) {
  tab.type(css("#survey-mornings"), label)
  tab.click(css("[role=option]"))
}

test "a leader creates a survey, changes it and deletes it" with test_tabs {
  play(() => {
    team = march_survey().team
    tab = team.leader.open_tab("/")
    tab.click("Surveys")
    tab.click("New survey")
    expect tab.value("Reach (m)") == "300"
    tab.type("Name", "Spring")
    for label in ["Mar 2, 2026", "Mar 1, 2026"] { choose_morning(tab, label) }
    tab.click("Create survey")
    expect tab.texts(css("hgroup > *")) == ["Spring", "Reach 300 m"]
    expect tab.texts(css(".survey-mornings a")) == ["Mar 1, 2026", "Mar 2, 2026"]

    tab.click("Edit the survey")
    tab.press_in(css("#survey-mornings"), "backspace")
    tab.type("Reach (m)", "120")
    tab.click("Save")
    tab.click("Surveys")
    expect tab.texts(css(".surveys li"))
      == ["Spring 1 morning · Reach 120 m", "March 3 mornings · Reach 300 m"]

    tab.click("Spring")
    tab.click("Edit the survey")
    tab.click("Delete survey")
    tab.click("Delete")
    expect tab.texts(css(".surveys a")) == ["March"]
  })
}

test "the form gives a reason for an 11th morning or a reach that's out of range" with test_tabs {
  play(() => {
    survey = march_survey()
    for day in 4..=10 { survey.add(survey.listen_on(day, [])) }
    _ = survey.listen_on(11, [])
    (tab, before) = (opened(survey), survey.overview())
    tab.click("Edit the survey")
    for reach in ["49", "1001"] {
      tab.type("Reach (m)", reach)
      tab.click("Save")
      expect tab.is_visible("Enter whole meters, from 50 to 1,000.")
    }

    tab.type("Reach (m)", "1000")
    choose_morning(tab, "Mar 11, 2026")
    tab.click("Save")
    expect tab.has_text(css("dialog"), "Choose up to 10 different mornings.")
    expect survey.overview() == before
  })
}

test "an open morning is shown as waiting, until it's closed or deleted" with test_tabs {
  play(() => {
    survey = march_survey()
    (fourth, fifth) = (survey.listen_on(4, [(540, 63, 49, 109)]), survey.listen_on(5, []))
    for morning in [fourth, fifth] { survey.add(morning) }
    (tab, rows) = (opened(survey), css(".survey-mornings li"))
    expect tab.texts(rows)[2..] == [
      "Mar 3, 2026 Maromizaha",
      "Mar 4, 2026 Maromizaha Waiting",
      "Mar 5, 2026 Maromizaha Waiting",
    ]
    expect totals(tab) == ["1", "1", "0"]

    fourth.close()
    fifth.team.leader.send(Server.mornings.delete(fifth.id, Seen.of(fifth.overview().details)))
    expect becomes_true(15s, () => tab.texts(rows)[3..] == ["Mar 4, 2026 Maromizaha"])
    expect becomes_true(15s, () => totals(tab) == ["2", "0", "0"])
  })
}

test "a listener has no link to the surveys, and can't open one" with test_tabs {
  play(() => {
    survey = march_survey()
    tab = survey.team.ann.open_tab("/")
    expect not tab.is_visible("Surveys")
    for address in ["/surveys", "/surveys/{survey.id}"] {
      tab.visit(address)
      expect tab.is_visible("Go to the mornings") and not tab.screen().contains("March")
    }
  })
}

test "the list and the download have each group's figures, and the list leads to its mornings"
    with test_tabs {
  play(() => {
    survey = march_survey()
    tab = opened(survey)
    expect survey_csv(tab) == [
      "group,east_m,north_m,status,songs,heard_on",
      "Unnamed 1,230,227,Confirmed,3,2026-03-01 2026-03-02",
      "Unnamed 2,816,388,Heard once,1,2026-03-02",
    ]
    expect tab.downloads()[0].name == "March groups.csv"

    for details in [group_at("Stream", -900, 100), group_at("=Fig", 0, -900)] {
      survey.enter(details)
    }

    tab.reload()
    expect tab.texts(css(".stats div")) == ["Confirmed 1", "Heard once 1", "Not heard 2"]
    expect column(tab, 1) == ["Stream", "=Fig", "Unnamed 1", "Unnamed 2"]
    expect column(tab, 2) == ["-900 m", "0 m", "230 m", "816 m"]
    expect column(tab, 3) == ["100 m", "-900 m", "227 m", "388 m"]
    expect column(tab, 4) == ["Not heard", "Not heard", "Confirmed", "Heard once"]
    expect column(tab, 5) == ["0", "0", "3", "1"]
    expect tab.texts(css("tbody tr:nth-child(3) a"))
      == ["Mar 1, 2026, group 1", "Mar 2, 2026, group 1"]

    // As in a morning's downloads, a row that has a sign in it is quoted.
    expect survey_csv(tab)[1..3]
      == [`"Stream","-900","100","Not heard","0",""`, `"'=Fig","0","-900","Not heard","0",""`]

    tab.click("Mar 2, 2026, group 2")
    expect tab.address().ends_with("/mornings/{survey.mornings[1].id}")
    expect tab.texts(css(".groups b")) == ["290 m E, 280 m N", "816 m E, 388 m N"]
  })
}

test "the download has a date once, however many mornings or likely groups share it"
    with test_tabs {
  play(() => {
    survey = march_survey()
    (first, second) = (survey.mornings[0], survey.mornings[1])
    change = Edit.of(second.overview().details, first.overview().details)
    _ = second.team.leader.send(Server.mornings.change(second.id, change))
    expect survey_csv(opened(survey))[1] == "Unnamed 1,230,227,Heard once,3,2026-03-01"
  })
}

test "the map, the list and the download each give a group's name in their own way" with test_tabs {
  play(() => {
    team = Team()
    morning = listen_on(TestMorning(team), 1, [(540, 45, 315, 180), (610, 63, 49, 109)])
    morning.close()
    survey = survey_of(team, [morning])
    survey.enter(group_at(`Fig, "old"`, 200, 200))
    survey.enter(group_at("Stream", -400, 600))
    tab = opened(survey)
    expect tab.texts(css(".of-group")) == [`Fig, "old"`, "Stream", "1"]
    expect column(tab, 1) == [`Fig, "old"`, "Stream", "Unnamed 1"]
    expect survey_csv(tab)[1] == `"Fig, ""old""",200,200,Heard once,1,2026-03-01`
  })
}

fn position_in_form(tab: BrowserTab) -> List<Text> {
  ["East of camp (m)", "North of camp (m)"].map(label => tab.value(label))
}

test "a leader names an unnamed group, moves it, enters another and removes one" with test_tabs {
  play(() => {
    tab = opened(march_survey())
    tab.click("Name Unnamed 1")
    expect position_in_form(tab) == ["230", "227"]
    tab.type(css("dialog input[autofocus]"), "Half typed")
    tab.click("Cancel")
    tab.click("Name Unnamed 2")
    expect position_in_form(tab) == ["816", "388"]
    tab.type(css("dialog input[autofocus]"), "Ridge")
    tab.click("Add group")
    expect column(tab, 1) == ["Ridge", "Unnamed 1"] and column(tab, 2) == ["816 m", "230 m"]

    tab.click("Edit Ridge")
    tab.type("East of camp (m)", "500")
    tab.type("North of camp (m)", "200")
    tab.click("Save")
    expect column(tab, 2) == ["500 m", "816 m"] and column(tab, 5) == ["3", "1"]

    tab.click("Add a named group")
    expect position_in_form(tab) == ["", ""]
    for label in ["East of camp (m)", "North of camp (m)"] { tab.type(label, "-900") }
    tab.type(css("dialog input[autofocus]"), "Ridge")
    tab.click("Add group")
    expect tab.is_visible("Another group already has that name.")
    tab.type(css("dialog input[autofocus]"), "unnamed 27")
    tab.click("Add group")
    expect tab.is_visible("Names like that are kept for unnamed groups. Choose another.")
    tab.type(css("dialog input[autofocus]"), "Fig")
    tab.click("Add group")
    tab.click("Edit Ridge")
    tab.click("Remove group")
    expect column(tab, 1) == ["Fig", "Unnamed 1", "Unnamed 2"]
      and tab.count(css("dialog[open]")) == 0
  })
}

test "a named group can be 50 km south of camp, and no farther" with test_tabs {
  play(() => {
    tab = opened(survey_of(Team(), []))
    tab.click("Add a named group")
    expect tab.texts(css("dialog .hint")) == [
      "For a group that's west or south of camp, enter a negative distance. It stays where you put it.",
    ]
    tab.type("Name", "Far south")
    tab.type("East of camp (m)", "0")
    tab.type("North of camp (m)", "-50001")
    tab.click("Add group")
    expect tab.is_visible("Enter whole meters, from -50,000 to 50,000.")
    tab.type("North of camp (m)", "-50000")
    tab.click("Add group")
    expect column(tab, 3) == ["-50,000 m"]
  })
}

test "a group that's over 50 km from camp is listed, and the form says why it can't be named there"
    with test_tabs {
  play(() => {
    team = Team()
    morning = listen_on(TestMorning(team), 1, [(610, 63, 49, 109)])
    morning.move_posts_east(49_500)
    morning.close()
    tab = opened(survey_of(team, [morning]))
    tab.click("Name Unnamed 1")
    expect position_in_form(tab) == ["50316", "388"]
    tab.type(css("dialog input[autofocus]"), "Beyond")
    tab.click("Add group")
    expect tab.is_visible("Enter whole meters, from -50,000 to 50,000.")
  })
}

test "anyone can read a survey's limits" with test_tabs {
  play(() => {
    tab = Team().ann.open_tab("/method")
    limits = ["measured from the same camp", "Close neighbors can merge", "doesn't mean seen"]
    expect limits.all(it => tab.has_text(css(".limits"), it))
  })
}

test "a morning that's deleted after it was chosen is refused, and can be taken out of the form"
    with test_tabs {
  play(() => {
    survey = march_survey()
    (tab, fourth) = (opened(survey), survey.listen_on(4, []))
    before = survey.overview()
    tab.click("Edit the survey")
    choose_morning(tab, "Mar 4, 2026")
    fourth.team.leader.send(Server.mornings.delete(fourth.id, Seen.of(fourth.overview().details)))
    expect becomes_true(15s, () => tab.has_text(css(".multi-select"), "A deleted morning"))
    tab.click("Save")
    expect tab.is_visible("That morning has been deleted.") and survey.overview() == before

    tab.press_in(css("#survey-mornings"), "backspace")
    tab.click("Save")
    expect tab.count(css("dialog[open]")) == 0 and survey.overview() == before
  })
}

test "a morning that another leader adds isn't lost when an open form changes the reach"
    with test_tabs {
  play(() => {
    survey = march_survey()
    tab = opened(survey)
    tab.click("Edit the survey")
    tab.type("Reach (m)", "119")
    survey.add(survey.listen_on(4, []))
    expect becomes_true(15s, () => tab.count(css(".chip")) == 4)

    // The first press only points out their change.
    tab.click("Save")
    tab.click("Save")
    details = survey.overview().details
    expect details.reach == 119 and details.morning_ids.size == 4
  })
}
