// Surveys, through the page.
import calls { Seen }
import test_tabs { BrowserTab, becomes_true, css }
import server/scenarios
import ./main { play }
import ./mornings
import ./survey_results { Surveyed, listen_on, march_survey }
import ./surveys

with scenarios

fn opened(survey: Surveyed) -> BrowserTab { survey.team.leader.open_tab("/surveys/{survey.id}") }

fn choose_morning(tab: BrowserTab, label: Str) {
  tab.type(css("#survey-mornings"), label)
  tab.click(css("[role=option]"))
}

test "a leader creates a survey, changes it and deletes it" with test_tabs {
  play(() => {
    team = march_survey().team
    tab = team.leader.open_tab("/")
    tab.click("Surveys")
    tab.click("New survey")
    expect tab.value("Reach (m)") == "300"
    tab.type("Name", "Spring")
    for label in ["Mar 2, 2026", "Mar 1, 2026"] { choose_morning(tab, label) }
    tab.click("Create survey")
    expect tab.texts(css("hgroup > *")) == ["Spring", "Reach 300 m"]
    expect tab.texts(css(".survey-mornings a")) == ["Mar 1, 2026", "Mar 2, 2026"]

    tab.click("Edit the survey")
    tab.press_in(css("#survey-mornings"), "backspace")
    tab.type("Reach (m)", "120")
    tab.click("Save")
    tab.click("Surveys")
    expect tab.texts(css(".surveys li"))
      == ["Spring 1 morning · Reach 120 m", "March 3 mornings · Reach 300 m"]

    tab.click("Spring")
    tab.click("Edit the survey")
    tab.click("Delete survey")
    tab.click("Delete")
    expect tab.texts(css(".surveys a")) == ["March"]
  })
}

test "the form gives a reason for an 11th morning or a reach that's out of range" with test_tabs {
  play(() => {
    survey = march_survey()
    for day in 4..=10 { survey.add(listen_on(survey.team, day, [])) }
    _ = listen_on(survey.team, 11, [])
    (tab, before) = (opened(survey), survey.overview())
    tab.click("Edit the survey")
    for reach in ["49", "1001"] {
      tab.type("Reach (m)", reach)
      tab.click("Save")
      expect tab.is_visible("Enter whole meters, from 50 to 1,000.")
    }

    tab.type("Reach (m)", "1000")
    choose_morning(tab, "Mar 11, 2026")
    tab.click("Save")
    expect tab.has_text(css("dialog"), "Choose up to 10 different mornings.")
    expect survey.overview() == before
  })
}

test "an open morning is shown as waiting, until it's closed or deleted" with test_tabs {
  play(() => {
    survey = march_survey()
    (fourth, fifth) =
      (listen_on(survey.team, 4, [(540, 63, 49, 109)]), listen_on(survey.team, 5, []))
    for morning in [fourth, fifth] { survey.add(morning) }
    (tab, rows) = (opened(survey), css(".survey-mornings li"))
    expect tab.texts(rows)[2..] == [
      "Mar 3, 2026 Maromizaha",
      "Mar 4, 2026 Maromizaha Waiting",
      "Mar 5, 2026 Maromizaha Waiting",
    ]

    fourth.close()
    fifth.leader.send(Server.mornings.delete(fifth.morning_id, Seen.of(fifth.overview().details)))
    expect becomes_true(15s, () => tab.texts(rows)[3..] == ["Mar 4, 2026 Maromizaha"])
  })
}

test "a listener has no link to the surveys, and can't open one" with test_tabs {
  play(() => {
    survey = march_survey()
    tab = survey.team.ann.open_tab("/")
    expect not tab.is_visible("Surveys")
    for address in ["/surveys", "/surveys/{survey.id}"] {
      tab.visit(address)
      expect tab.is_visible("Go to the mornings") and not tab.screen().contains("March")
    }
  })
}
