// Every bearing of a closed morning, as a table.
import fields
import extra/data_table { DataTable }
import ../../src/mornings { Overview }
import ../../src/results { PlottedBearing, Results }
import ../../src/set_aside { BearingId }
import ./posts_panel { PostName }
import ./set_aside_form { SetAsideDialog }
import ./words

pub data BearingRow {
  id: Text,
  time: Text,
  post: Text,
  post_number: Int,
  compass: Int,
  grid: Int,
  crossings: Int,
  note: Text,
  why_set_aside: Text?,
}

pub BearingRow is fields.Fields

pub fn bearing_rows(results: Results) -> List<BearingRow> {
  var counts = List.filled(results.bearings.size, 0)
  for crossing in results.crossings {
    counts[crossing.first] += 1
    counts[crossing.second] += 1
  }

  used = List.filled_by(counts.size, i => BearingRow(results, results.bearings[i], counts[i]))
  (used + results.set_aside.map(it => BearingRow(results, it, 0))).sorted_by(row => row.time[..])
}

fn BearingRow.new(results: Results, plotted: PlottedBearing, crossings: Int) -> BearingRow {
  BearingRow {
    id: plotted.id,
    time: words.clock(plotted.bearing.minute()),
    post: results.posts[plotted.post].details.name,
    post_number: plotted.post,
    compass: plotted.bearing.degrees,
    grid: plotted.heading,
    crossings,
    note: plotted.bearing.note,
    why_set_aside: plotted.why_set_aside,
  }
}

fn BearingRow.label(self) -> Text { "{@post} at {@time}, {words.degrees(@compass)}" }

fn columns_for(morning: Overview) -> List<data_table.Column> {
  var columns: List<data_table.Column> = [
    data_table.column("time", "Time"),
    data_table.column("post", "Post", filter: true),
    data_table.column("compass", "Compass"),
    data_table.column("grid", "On the grid"),
    data_table.column("crossings", "Crossings"),
    data_table.column("note", "Note", cell_class: "wrap", also_shows: ["why_set_aside"]),
  ]

  if morning.may_lead {
    columns.push(data_table.actions_column("Set aside", width: 110))
  }

  columns
}

pub view BearingsTable(morning: Overview, results: Results) {
  var doubted: BearingRow? = none
  live rows = bearing_rows(results)
  live columns = columns_for(morning)
  live table = data_table.table(@rows, row => row.id, @columns, default_sort: "time")

  fn id_of(row: BearingRow) -> BearingId {
    BearingId { morning_id: morning.id, post_id: results.posts[row.post_number].id, id: row.id }
  }

  <DataTable table={@table} label="Bearings" empty="No post reported a song.">
    view cell(row, field) {
      match field {
        "post" => <PostName name={row.post} number={row.post_number}/>
        "compass" => "{words.degrees(row.compass)}"
        "grid" => "{words.degrees(row.grid)}"
        "note" => <span class="note">
          {row.note}
          if row.why_set_aside is some(reason) {
            " " <span class="warning">"Set aside: {reason}"</span>
          }
        </span>
        "actions" => if row.why_set_aside is none {
          <button
            class="ghost small"
            aria-label="Set aside {row.label()}"
            on.click={@doubted = copy row}
          >
            "Set aside"
          </button>
        } else {
          <button
            class="small"
            aria-label="Restore {row.label()}"
            on.click={await Server.set_aside.restore(id_of(row))}
          >
            "Restore"
          </button>
        }
        else => "{@table.cell_text(row, field)}"
      }
    }
  </DataTable>
  if @doubted is some(row) {
    <SetAsideDialog bearing={id_of(row)} label={row.label()} on.close={@doubted = none}/>
  }
}
