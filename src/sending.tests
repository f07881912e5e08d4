// Nothing changes a song or a correction while it's being sent.
import test_tabs { BrowserTab, css, wait }
import server/scenarios
import ../share/bearing { Bearing, heard }
import ./listening { report_by_form, tap_west_on_dial }
import ./main { play }
import ./team { Team }

with scenarios, test_tabs

const refusal = "The form was busy, so it didn't take your tap."

// What the form that's in front has for the time and the bearing.
fn entered(tab: BrowserTab, form: Str = ".report") -> [Text; 2] {
  [tab.value(css("{form} [type=time]")), tab.value(css("{form} [inputmode=numeric]"))]
}

fn saved(team: Team) -> List<Bearing> { team.bearings_of(team.ann).map(it => it.bearing) }

test "with no signal, taps are refused in words, and the next try saves the song as it was" {
  play(() => {
    team = Team()
    tab = team.ann.open_tab("/mornings/{team.morning_id}")
    tab.set_network(:offline)
    report_by_form(tab, "05:40", "45")
    tab.click("Just now")
    tap_west_on_dial(tab)
    wait(1m)
    expect entered(tab) == ["05:40", "45"] and tab.is_visible(refusal)
    tab.set_network(:ok)
    tab.click("Report song")
    expect saved(team) == [heard(540, 45)]
  })
}

test "with a slow reply, taps are refused until the song or its correction is saved" {
  play(() => {
    team = Team()
    tab = team.ann.open_tab("/mornings/{team.morning_id}")
    tab.set_network(:late_reply(3s))
    report_by_form(tab, "05:40", "45")
    tab.click("Just now")
    tap_west_on_dial(tab)
    expect entered(tab) == ["05:40", "45"] and tab.is_visible(refusal)
    wait(10s)
    expect saved(team) == [heard(540, 45)]
    tab.click("OK")
    tap_west_on_dial(tab)
    expect entered(tab) == ["", "270"] and not tab.is_visible(refusal)

    tab.click("Correct 05:40 at 045°")
    tab.type(css("dialog [inputmode=numeric]"), "54")
    tab.set_network(:late_reply(3s))
    tab.click("Save")
    tap_west_on_dial(tab, "dialog")
    expect entered(tab, "dialog") == ["05:40", "54"]
    wait(10s)
    expect saved(team) == [heard(540, 54)] and tab.is_visible(refusal)
  })
}
