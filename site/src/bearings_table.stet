// Every bearing of a closed morning, as a table.
import fields
import extra/data_table { DataTable }
import ../../src/results { PlottedBearing, Results }
import ./posts_panel { PostName }
import ./words

pub data BearingRow {
  id: Text,
  time: Text,
  post: Text,
  post_number: Int,
  compass: Int,
  grid: Int,
  crossings: Int,
  note: Text,
}

pub BearingRow is fields.Fields

pub fn bearing_rows(results: Results) -> List<BearingRow> {
  var counts = List.filled(results.bearings.size, 0)
  for crossing in results.crossings {
    counts[crossing.first] += 1
    counts[crossing.second] += 1
  }

  List.filled_by(counts.size, i => BearingRow(results, results.bearings[i], counts[i]))
}

fn BearingRow.new(results: Results, plotted: PlottedBearing, crossings: Int) -> BearingRow {
  BearingRow {
    id: plotted.id,
    time: words.clock(plotted.bearing.minute()),
    post: results.posts[plotted.post].details.name,
    post_number: plotted.post,
    compass: plotted.bearing.degrees,
    grid: plotted.heading,
    crossings,
    note: plotted.bearing.note,
  }
}

pub view BearingsTable(results: Results) {
  live rows = bearing_rows(results)
  live columns = [
    data_table.column("time", "Time"),
    data_table.column("post", "Post", filter: true),
    data_table.column("compass", "Compass"),
    data_table.column("grid", "On the grid"),
    data_table.column("crossings", "Crossings"),
    data_table.column("note", "Note", cell_class: "wrap"),
  ]
  live table = data_table.table(@rows, row => row.id, @columns, default_sort: "time")

  <DataTable table={@table} label="Bearings" empty="No post reported a song.">
    view cell(row, field) {
      match field {
        "post" => <PostName name={row.post} number={row.post_number}/>
        "compass" => "{words.degrees(row.compass)}"
        "grid" => "{words.degrees(row.grid)}"
        else => "{@table.cell_text(row, field)}"
      }
    }
  </DataTable>
}
