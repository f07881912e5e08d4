// A survey's groups, as a table.
import fields
import icons { Icon }
import locale
import extra/data_table
import ../../src/merging { LikelyGroup }
import ../../src/survey_results { SurveyGroup }
import ./survey_map { StatusKey }
import ./words

// `place` is the group's position in the list.
data GroupRow { place: Int, name: Text, east: Int, north: Int, status: Text, songs: Int }

GroupRow is fields.Fields

// Nothing is sortable, since the list's order settles ties and is the download's too.
const columns: List<data_table.Column> = [
  data_table.column("name", "Group", sortable: false, cell_class: "wrap"),
  data_table.column("east", "East", sortable: false),
  data_table.column("north", "North", sortable: false),
  data_table.column("status", "Status", sortable: false),
  data_table.column("songs", "Songs", sortable: false),
  data_table.column("joined", "Likely groups", cell_class: "wrap", has_data: false),
  data_table.actions_column("Edit", width: 88),
]

pub view SurveyTable(groups: [SurveyGroup], on.pick: SurveyGroup, on.edit: SurveyGroup) {
  live rows = List.filled_by(groups.size, place => {
    SurveyGroup { name, point, status, song_count, .. } = groups[place]
    GroupRow {
      place,
      name,
      east: point.east,
      north: point.north,
      status: words.status(status),
      songs: song_count,
    }
  })

  live table = data_table.table(@rows, row => "{row.place}", columns)

  <data_table.Table
    table={@table}
    label="Groups"
    empty="No groups yet. They come from the closed mornings."
  >
    view cell(row, field) {
      group = groups.get(row.place) else return
      match field {
        "name" => <button
          class="link"
          aria-label="Show {group.name} on the map"
          on.click={on.pick(group)}
        >
          {group.name}
        </button>
        "status" => <StatusKey status={group.status}/>
        "east" => "{words.meters(row.east)}"
        "north" => "{words.meters(row.north)}"
        "joined" => <span class="joined">
          for i, likely in group.joined key i { <MorningLink likely={likely}/> }
          if group.joined.is_empty() { <span class="muted">"None"</span> }
        </span>
        "actions" => <EditButton group={group} on.edit={on.edit(group)}/>
        else => "{@table.cell_text(row, field)}"
      }
    }
  </data_table.Table>
  <data_table.Footer table={@table}/>
}

pub view MorningLink(likely: LikelyGroup) {
  <a href="/mornings/{likely.morning_id}">"{locale.date(likely.date)}, group {likely.number}"</a>
}

view EditButton(group: SurveyGroup, on.edit) {
  if group.named_id is none {
    <button class="small" aria-label="Name {group.name}" on.click={on.edit()}>"Name"</button>
  } else {
    <button class="ghost icon" aria-label="Edit {group.name}" on.click={on.edit()}>
      <Icon name={icons.pencil}/>
    </button>
  }
}
