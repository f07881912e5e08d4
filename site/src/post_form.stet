// The forms in which a leader adds a post, and changes or removes one.
import calls
import editing { Draft }
import widgets/dialog
import ../../src/mornings { Overview }
import ../../src/people
import ../../src/posts { PostDetails, ShownPost }
import ./layout { Field }
import ./position_fields { PositionFields }

pub view NewPostDialog(morning: Overview, on.close) {
  var draft = Draft<PostDetails>.blank()

  <dialog.Dialog aria-label="Add a post" on.close={on.close()}>
    <form
      edits={edit @draft}
      key={morning.id}
      on.submit={
        await Server.posts.add(morning.id, form)
        on.close()
      }
    >
      <h2>"Add a post"</h2>
      <PostFields post={edit @draft} is_settled={false}/>
      <footer>
        <button type="button" on.click={on.close()}>"Cancel"</button>
        <button class="primary">"Add post"</button>
      </footer>
    </form>
  </dialog.Dialog>
}

pub view EditPostDialog(morning: Overview, post: ShownPost, on.close) {
  var draft = Draft.of(post.details)
  live decision = calls.deciding_on(post.details)
  live is_settled = morning.closed_at is not none or (post.song_count else 0) > 0

  // Locking the field doesn't take back a choice that had been made in it.
  task show_saved_listener {
    run while @is_settled
    restart on post.details.listener_id

    @draft.listener_id.set(post.details.listener_id)
  }

  <dialog.Dialog aria-label="Edit a post" on.close={on.close()}>
    <form
      edits={edit @draft}
      key={post.id}
      on.submit={
        await Server.posts.change(morning.id, post.id, form)
        on.close()
      }
    >
      <h2>"Edit {post.details.name}"</h2>
      <PostFields post={edit @draft} is_settled={@is_settled}/>
      <footer>
        if not @is_settled {
          <button
            type="button"
            class="ghost danger apart"
            on.click={await Server.posts.remove(morning.id, post.id, @decision.seen)}
          >
            "Remove post"
          </button>
        }
        <button type="button" on.click={on.close()}>"Cancel"</button>
        <button class="primary">"Save"</button>
      </footer>
    </form>
  </dialog.Dialog>
}

// A post is settled once it has bearings or its morning is closed, and then it keeps its listener.
view PostFields(edit post: Draft<PostDetails>, is_settled: Bool) {
  live everyone = Server.people.list()

  <Field label="Name" value={edit @post.name} required autofocus autocomplete="off"/>
  <PositionFields position={edit @post.position}/>
  <small class="hint">"For a post that's west or south of camp, enter a negative distance."</small>
  if @everyone is some(everyone) {
    <label>
      "Listener"
      <select value={edit @post.listener_id} disabled={is_settled}>
        <option value="">"Nobody yet"</option>
        // Anyone can join under any name, so only the address says who this is.
        for person in everyone if not person.is_disabled or person.id == @post.listener_id.text() {
          <option value={person.id}>"{person.name} ({person.email})"</option>
        }
      </select>
      if is_settled { <small>"It's too late to change who listened here."</small> }
    </label>
  }
}
