// The forms in which a leader plans a morning, and changes or deletes one.
import calls
import editing { Draft }
import locale
import router
import widgets/dialog
import ../../src/mornings { Details, ListedMorning, Overview }
import ./layout { Field, same_record }

// A team listens from the same posts for several days, so this starts from their latest morning.
// That's the latest as the form opens, since `earlier` follows other people's changes.
pub view NewMorningDialog(earlier: [ListedMorning], on.close) {
  var latest = earlier.first()
  var draft = Draft<Details>.blank().preset((edit new) => {
    if @latest is some(latest) {
      new.site.set(latest.details.site)
      new.declination.set(latest.details.declination)
    }
  })

  <dialog.Dialog aria-label="Plan a morning" on.close={on.close()}>
    <form
      edits={edit @draft}
      key={same_record}
      on.submit={
        id = await Server.mornings.plan(form)
        router.push("/mornings/{id}")
      }
    >
      <h2>"Plan a morning"</h2>
      <DetailsFields details={edit @draft}/>
      <PostsChoice mornings={earlier} default_id={@latest?.id}/>
      <footer>
        <button type="button" on.click={on.close()}>"Cancel"</button>
        <button class="primary">"Create morning"</button>
      </footer>
    </form>
  </dialog.Dialog>
}

// Which morning's posts to copy, if any. The choice stays on one that's deleted, and the server
// refuses to copy that.
view PostsChoice(mornings: [ListedMorning], default_id: Text?) {
  var chosen_id = default_id
  live deleted_id = if mornings.any(it => it.id == @chosen_id) { none } else { @chosen_id }

  // With nothing to copy, there's no choice, unless the form began with one or one has been made.
  if mornings.is_empty() and default_id is none and @chosen_id is none { return }
  <label>
    "Posts and listeners"
    <select name="posts_from" value={edit @chosen_id}>
      <option value="">"Start with none"</option>
      if @deleted_id is some(id) { <option value={id}>"A deleted morning"</option> }
      for morning in mornings {
        <option value={morning.id}>
          "As on {locale.date(morning.details.date)}, at {morning.details.site}"
        </option>
      }
    </select>
  </label>
  if @deleted_id is not none {
    <p class="alert warning" role="alert">
      "The morning that you chose has been deleted. Choose again."
    </p>
  }
}

pub view EditMorningDialog(morning: Overview, on.close) {
  var draft = Draft.of(morning.details)
  live decision = calls.deciding_on(morning.details)
  live may_delete = morning.closed_at is none and morning.posts.all(post => post.song_count == 0)

  fn delete() {
    detail = "Its posts go with it."
    if await dialog.confirm(
      "Delete this morning?",
      detail: detail,
      accept: "Delete",
      is_destructive: true,
    ) {
      await Server.mornings.delete(morning.id, @decision.seen)
      router.replace("/")
    }
  }

  <dialog.Dialog aria-label="Edit the morning" on.close={on.close()}>
    <form
      edits={edit @draft}
      key={morning.id}
      on.submit={
        await Server.mornings.change(morning.id, form)
        on.close()
      }
    >
      <h2>"Edit the morning"</h2>
      <DetailsFields details={edit @draft}/>
      <footer>
        if @may_delete {
          <button type="button" class="ghost danger apart" on.click={await delete()}>
            "Delete morning"
          </button>
        }
        <button type="button" on.click={on.close()}>"Cancel"</button>
        <button class="primary">"Save"</button>
      </footer>
    </form>
  </dialog.Dialog>
}

view DetailsFields(edit details: Draft<Details>) {
  <Field label="Site" value={edit @details.site} required autofocus/>
  <Field label="Date" type="date" value={edit @details.date} required/>
  <Field
    label="Compass declination (°)"
    type="number"
    value={edit @details.declination}
    required
    aria-describedby="declination-hint"
  />
  <small id="declination-hint" class="hint">
    "This is added to every bearing before it's drawn. Enter -15 if compasses point 15° west of your grid's north, or 0 if they agree with it."
  </small>
}
