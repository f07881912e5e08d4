// A morning's posts and their listeners, which a leader can edit.
import fields
import icons { Icon }
import extra/data_table
import ../../src/mornings { Overview }
import ../../src/posts { ShownPost }
import ./frame { Frame }
import ./grid { camp }
import ./morning_grid { MorningGrid }
import ./post_form { EditPostDialog, NewPostDialog }
import ./words

data PostRow {
  id: Text,
  number: Int,
  name: Text,
  listener: Text?,
  east: Int,
  north: Int,
  songs: Int?,
  is_finished: Bool,
}

PostRow is fields.Fields

fn PostRow.new(post: ShownPost) -> PostRow {
  PostRow {
    id: post.id,
    number: post.number,
    name: post.details.name,
    listener: post.listener,
    east: post.details.position.east,
    north: post.details.position.north,
    songs: post.song_count,
    is_finished: post.is_finished,
  }
}

fn columns_for(morning: Overview) -> List<data_table.Column> {
  var columns: List<data_table.Column> = [
    data_table.column("name", "Post"),
    data_table.column("listener", "Listener", cell_class: "wrap"),
    data_table.column("east", "East"),
    data_table.column("north", "North"),
  ]

  if morning.posts.any(post => post.song_count is not none) {
    columns.push(data_table.column("songs", "Songs"))
  }

  if morning.closed_at is none { columns.push(data_table.column("is_finished", "Status")) }
  if morning.may_lead { columns.push(data_table.actions_column("Edit")) }
  columns
}

pub view PostsPanel(morning: Overview) {
  live frame = Frame.around(morning_grid.post_points(morning.posts) + [camp])

  <div class="halves plan">
    <PostsTable morning={morning}/>
    <MorningGrid label="Plan of the posts" frame={@frame} posts={morning.posts}/>
  </div>
}

view PostsTable(morning: Overview) {
  var is_adding = false
  var edited_id: Text? = none
  live rows = morning.posts.map(post => PostRow(post))
  live columns = columns_for(morning)
  live table = data_table.table(@rows, row => row.id, @columns)

  <div class="stack posts">
    <div class="row">
      <h2>"Listening posts"</h2>
      if morning.may_lead and morning.closed_at is none {
        <button class="end" on.click={@is_adding = true}>
          <Icon name={icons.plus}/>"Add a post"
        </button>
      }
    </div>
    <data_table.Table
      table={@table}
      label="Listening posts"
      empty="No posts yet. It takes two to make a crossing, and a third to support it."
    >
      view cell(row, field) {
        match field {
          "name" => <PostName name={row.name} number={row.number}/>
          "listener" => if row.listener is some(name) {
            {name}
          } else {
            <span class="warning">"Nobody yet"</span>
          }
          "east" => "{words.meters(row.east)}"
          "north" => "{words.meters(row.north)}"
          "songs" => "{row.songs else 0}"
          "is_finished" => if row.is_finished {
            <span class="status success">"Finished"</span>
          } else if row.listener is not none {
            <span class="status warning">"Listening"</span>
          }
          else => <button
            class="ghost icon"
            aria-label="Edit {row.name}"
            on.click={@edited_id = row.id}
          >
            <Icon name={icons.pencil}/>
          </button>
        }
      }
    </data_table.Table>
    if morning.closed_at is none {
      <p class="sealed">
        <Icon name={icons.lock}/>
        "Until the morning is closed, each post's bearings are seen only by its own listener."
      </p>
    }
  </div>
  if @is_adding {
    <NewPostDialog morning={morning} on.close={@is_adding = false}/>
  }
  if morning.posts.first_where(it => it.id == @edited_id) is some(post) {
    <EditPostDialog morning={morning} post={post} on.close={@edited_id = none}/>
  }
}

// A post's name, after a dot in the color that its rays have.
pub view PostName(name: Str, number: Int) {
  <span class="post-name post-{number}">{name}</span>
}
