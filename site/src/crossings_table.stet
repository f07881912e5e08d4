// Every crossing of a closed morning, as a table.
import fields
import icons { Icon }
import extra/data_table { DataTable }
import ../../src/results { Results }
import ./crossing_facts { is_supported, minute_of }
import ./words

// `number` is the crossing's position in the results.
pub data CrossingRow {
  number: Int,
  time: Text,
  posts: Text,
  east: Int,
  north: Int,
  angle: Int,
  supported_by: Text,
  support: Text,
}

pub CrossingRow is fields.Fields

pub fn crossing_rows(results: Results) -> List<CrossingRow> {
  var rows = List<CrossingRow>()
  for number, crossing in results.crossings {
    rows.push(CrossingRow {
      number,
      time: words.clock(minute_of(results, crossing)),
      posts: post_names(results, [crossing.first, crossing.second]).join(" × "),
      east: crossing.point.east,
      north: crossing.point.north,
      angle: crossing.angle,
      supported_by: post_names(results, crossing.support).join(", "),
      support: if is_supported(crossing) { "Supported" } else { "Two posts only" },
    })
  }

  rows
}

// A post is named once, however many of these bearings are its own.
fn post_names(results: Results, bearings: [Int]) -> List<Text> {
  results.posts
    .filter(post => bearings.any(number => results.bearings[number].post == post.number))
    .map(post => Text(post.details.name))
}

pub view CrossingsTable(results: Results, on.choose: Int) {
  live rows = crossing_rows(results)
  live columns = [
    data_table.column("time", "Time"),
    data_table.column("posts", "Posts"),
    data_table.column("east", "East"),
    data_table.column("north", "North"),
    data_table.column("angle", "Angle"),
    data_table.column("support", "Third post", filter: true, cell_class: "wrap", also_shows: [
      "supported_by",
    ]),
    data_table.actions_column("Map"),
  ]
  live table = data_table.table(@rows, row => "{row.number}", @columns, default_sort: "time")

  <DataTable table={@table} label="Crossings" empty="No two posts' rays cross.">
    view cell(row, field) {
      match field {
        "east" => "{words.meters(row.east)}"
        "north" => "{words.meters(row.north)}"
        "angle" => "{row.angle}°"
        "support" => if row.supported_by.is_empty() {
          <span class="muted">"None"</span>
        } else {
          <span class="status success">{row.supported_by}</span>
        }
        "actions" => <button
          class="ghost icon"
          aria-label="Show {row.posts} at {row.time} on the map"
          on.click={on.choose(row.number)}
        >
          <Icon name={icons.map_pin}/>
        </button>
        else => "{@table.cell_text(row, field)}"
      }
    }
  </DataTable>
}
