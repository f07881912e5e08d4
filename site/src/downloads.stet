// A closed morning's groups, crossings and bearings, and a survey's groups, as files for a
// spreadsheet.
import browser
import csv
import icons { Icon }
import widgets/menus
import ../../src/mornings { Details }
import ../../src/results { Results }
import ../../src/survey_results { SurveyGroup }
import ./bearings_table { bearing_rows }
import ./crossings_table { crossing_rows }
import ./words

table Sheet | label: Str      | header: Str {
  groups    | "Likely groups" | "group,east_m,north_m,sang_at"
  crossings | "Crossings"     | "time,posts,east_m,north_m,angle,supported_by"
  bearings  | "Bearings"      | "time,post,post_east_m,post_north_m,compass,grid,note,set_aside"
}

pub view DownloadMenu(details: Details, results: Results) {
  <menus.Menu>
    view label() { <Icon name={icons.download}/>"Download" }
    for sheet in Sheet.all {
      <menus.MenuItem on.click={download(details, results, sheet)}>
        "{sheet.label} (CSV)"
      </menus.MenuItem>
    }
  </menus.Menu>
}

fn download(details: Details, results: Results, sheet: Sheet) {
  save("{details.site} {details.date} {sheet.name}.csv", sheet.header, rows_of(results, sheet))
}

pub fn download_survey(name: Str, groups: [SurveyGroup]) {
  rows: List<List<Text>> = groups.map(it => {
    heard_on = Set.of(it.joined.map(likely => "{likely.date}"))
    [
      it.name,
      "{it.point.east}",
      "{it.point.north}",
      words.status(it.status),
      "{it.song_count}",
      heard_on.into_list().join(" "),
    ]
  })

  save("{name} groups.csv", "group,east_m,north_m,status,songs,heard_on", rows)
}

fn save(file_name: Str, header: Str, rows: [List<Text>]) {
  // This writer keeps a note that begins with = from running as a formula.
  var writer = csv.Writer.for_people(',')
  writer.write_row(header.split(',').list().map(name => Text(name)))
  for row in rows { writer.write_row(row) }

  // Without this first character, Excel misreads accents.
  text = "\u{feff}{writer.take_text()}"
  Files.download(File([text], file_name))
}

fn rows_of(results: Results, sheet: Sheet) -> List<List<Text>> {
  match sheet {
    :groups => List.filled_by(results.groups.size, i => {
      group = results.groups[i]
      times = group.songs.map(song => words.clock(song.minute)).join(" ")
      ["{i + 1}", "{group.point.east}", "{group.point.north}", times]
    })
    :crossings => crossing_rows(results).map(it => {
      [it.time, it.posts, "{it.east}", "{it.north}", "{it.angle}", it.supported_by]
    })
    :bearings => bearing_rows(results).map(it => {
      from = results.posts[it.post_number].details.position
      [
        it.time,
        it.post,
        "{from.east}",
        "{from.north}",
        "{it.compass}",
        "{it.grid}",
        it.note,
        it.why_set_aside else "",
      ]
    })
  }
}
