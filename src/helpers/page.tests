// Steps that scenes take on a page, and what they read back from it.
import test_tabs { BrowserTab, css }

pub fn report_by_form(tab: BrowserTab, began: Str, degrees: Str) {
  tab.type("Song began at", began)
  tab.type("Compass bearing (°)", degrees)
  tab.click("Report song")
}

pub fn tap_west_on_dial(tab: BrowserTab, form: Str = ".report") {
  tab.point_at(css("{form} .dial"), -50.0, 0.0)
  tab.pointer_down()
  tab.pointer_up()
}

// The cells of a table's column, which is numbered from 1.
pub fn column(tab: BrowserTab, number: Int) -> List<Text> {
  tab.texts(css("tbody td:nth-child({number})"))
}

// Where a mark is drawn on a map.
pub fn place_of(tab: BrowserTab, mark: Str) -> Text { tab.attribute(mark, "transform") else "" }

// `label` is one of the choices in a closed morning's Download menu.
pub fn morning_csv(tab: BrowserTab, label: Str) -> List<Text> {
  tab.click("Download")
  tab.click("{label} (CSV)")
  last_download(tab)
}

pub fn survey_csv(tab: BrowserTab) -> List<Text> {
  tab.click("Download CSV")
  last_download(tab)
}

// Its lines, exactly as they're written after the byte order mark.
fn last_download(tab: BrowserTab) -> List<Text> {
  file = copy (tab.downloads().last() else panic("nothing was downloaded"))
  file.text().replace("\u{feff}", "").lines().map(line => Text(line))
}
