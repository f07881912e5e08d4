// Nothing changes a song or a correction while it's being sent.
import test_tabs { BrowserTab, becomes_true, css, wait }
import server/scenarios
import ../share/bearing { Bearing }
import ./helpers/hearings { heard }
import ./helpers/page { report_by_form, tap_west_on_dial }
import ./helpers/team { Team }
import ./helpers/test_morning { TestMorning }
import ./main { play }

with scenarios, test_tabs

const refusal = "The form was busy, so it didn't take your tap."

// What the form that's in front has for the time and the bearing.
fn entered(tab: BrowserTab, form: Str = ".report") -> [Text; 2] {
  [tab.value(css("{form} [type=time]")), tab.value(css("{form} [inputmode=numeric]"))]
}

fn saved(morning: TestMorning) -> List<Bearing> {
  morning.bearings_of(morning.team.ann).map(it => it.bearing)
}

test "with no signal, taps are refused in words, and the next try saves the song as it was" {
  play(() => {
    team = Team()
    morning = TestMorning(team)
    tab = team.ann.open_tab("/mornings/{morning.id}")
    tab.set_network(:offline)
    report_by_form(tab, "05:40", "45")
    tab.click("Just now")
    tap_west_on_dial(tab)
    wait(1m)
    expect entered(tab) == ["05:40", "45"] and tab.is_visible(refusal)
    tab.set_network(:ok)
    tab.click("Report song")
    expect saved(morning) == [heard(540, 45)]
  })
}

test "with a slow reply, taps are refused until the song or its correction is saved" {
  play(() => {
    team = Team()
    morning = TestMorning(team)
    tab = team.ann.open_tab("/mornings/{morning.id}")
    tab.set_network(:late_reply(3s))
    report_by_form(tab, "05:40", "45")
    tab.click("Just now")
    tap_west_on_dial(tab)
    expect entered(tab) == ["05:40", "45"] and tab.is_visible(refusal)
    wait(10s)
    expect saved(morning) == [heard(540, 45)]
    tab.click("OK")
    tap_west_on_dial(tab)
    expect entered(tab) == ["", "270"] and not tab.is_visible(refusal)

    tab.click("Correct 05:40 at 045°")
    tab.type(css("dialog [inputmode=numeric]"), "54")
    tab.set_network(:late_reply(3s))
    tab.click("Save")
    tap_west_on_dial(tab, "dialog")
    expect entered(tab, "dialog") == ["05:40", "54"]
    wait(10s)
    expect saved(morning) == [heard(540, 54)] and tab.is_visible(refusal)
  })
}

test "a correction takes a tap while another song is being sent" {
  play(() => {
    team = Team()
    morning = TestMorning(team)
    morning.report(team.ann, heard(530, 10))
    tab = team.ann.open_tab("/mornings/{morning.id}")
    tab.set_network(:late_reply(10s))
    report_by_form(tab, "05:40", "45")
    tab.click("Correct 05:30 at 010°")
    tap_west_on_dial(tab, "dialog")
    expect entered(tab, "dialog") == ["05:30", "270"] and entered(tab) == ["05:40", "45"]
    expect tab.count(css(".report[aria-busy]")) == 1 and not tab.screen().contains(refusal)

    tab.click("Save")
    wait(1m)
    expect tab.texts(css(".songs .reading")) == ["05:40 045°", "05:30 270°"]
  })
}

test "a form that's opened afresh takes a tap while the last one's song is still being sent" {
  play(() => {
    team = Team()
    morning = TestMorning(team)
    tab = team.ann.open_tab("/mornings/{morning.id}")
    tab.set_network(:late_reply(10s), only: "/bearings/report")
    report_by_form(tab, "05:40", "45")
    for label in ["All posts", "Your post"] { tab.click(label) }
    tap_west_on_dial(tab)
    expect entered(tab)[1] == "270" and not tab.screen().contains(refusal)
    wait(1m)
    expect saved(morning) == [heard(540, 45)]
  })
}

test "on a phone, nothing covers the refusal while the page waits for the server" {
  play(() => {
    team = Team()
    morning = TestMorning(team)
    tab = team.ann.open_tab("/mornings/{morning.id}")
    tab.resize(390, 800)
    tab.set_network(:offline)
    report_by_form(tab, "05:40", "45")
    wait(10s)
    tap_west_on_dial(tab)
    expect tab.has_text(css("#notices"), "Waiting for the server")
    toast = tab.bounding_box(css(".toast", showing: refusal))
    expect not tab.bounding_boxes(css("#notices, .report")).any(it => it.overlaps(toast))
  })
}

// This doesn't name the controls, so it also tries any that's added later.
fn tap_all_over(tab: BrowserTab, form: Str) {
  box = tab.bounding_box(css(form))
  for y in 10..box.height.to_int_clamped() by 36 {
    for x in 10..box.width.to_int_clamped() by 54 {
      tab.point_at(css(form), F64(x), F64(y))
      tab.pointer_down()
      tab.pointer_up()
    }
  }
}

test "wherever a form is tapped while it's being sent, its song is saved as it was entered" {
  set_time_limit(2m)
  is_correction = each(false, true)
  play(() => {
    team = Team()
    morning = TestMorning(team)
    if is_correction { morning.report(team.ann, heard(530, 10)) }
    tab = team.ann.open_tab("/mornings/{morning.id}")
    if is_correction { tab.click("Correct 05:30 at 010°") }
    form = if is_correction { "dialog form" } else { ".report" }
    tab.type(css("{form} [type=time]"), "05:40")
    tab.type(css("{form} [inputmode=numeric]"), "45")
    tab.set_network(:offline)
    tab.click(css("{form} .primary"))
    tap_all_over(tab, form)
    wait(1m)
    tab.set_network(:ok)
    tab.click(css("{form} .primary"))
    expect saved(morning) == [heard(540, 45)]
  })
}

type Gesture = dial | click | finger | enter | space

// All but the first are ways to press Just now.
fn Gesture.make(self, tab: BrowserTab) {
  match self {
    :dial => tap_west_on_dial(tab)
    :click => tab.click("Just now")
    :finger => tab.tap("Just now")
    :enter | :space => tab.press_in("Just now", @name)
  }
}

type Ending = saved | unreachable | refused | saved_after_long_silence

test "however a tap is made, it's refused in words until the sending ends, and then works" {
  set_time_limit(2m)
  (gesture, ending) = (each(Gesture.all), each(Ending.all))
  play(() => {
    team = Team()
    morning = TestMorning(team)
    if ending is :refused { morning.report(team.ann, heard(540, 45)) }
    tab = team.ann.open_tab("/mornings/{morning.id}")
    match ending {
      :saved | :refused => tab.set_network(:late_reply(3s))
      :unreachable => tab.set_network(:offline)
      :saved_after_long_silence => tab.set_network(:lost_reply(1_000), only: "/_calls/")
    }

    report_by_form(tab, "05:40", "45")

    // After 30 s, Stet lets a busy form's buttons be pressed again.
    if ending is :saved_after_long_silence { wait(45s) }
    gesture.make(tab)
    expect entered(tab) == ["05:40", "45"] and tab.is_visible(refusal)
    if ending is :unreachable { wait(40s) }
    tab.set_network(:ok)
    expect becomes_true(1m, () => tab.count(css(".report[aria-busy]")) == 0)
    expect saved(morning) == if ending is :unreachable { [] } else { [heard(540, 45)] }

    tab.click("OK")
    gesture.make(tab)
    expect if gesture is :dial { entered(tab)[1] == "270" } else { entered(tab)[0] >= "09:00" }
    expect not tab.is_visible(refusal)
  })
}
