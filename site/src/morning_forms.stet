// The forms in which a leader plans a morning, and changes or deletes one.
import calls
import editing { Draft }
import locale
import router
import widgets/dialog
import ../../src/mornings { Details, ListedMorning, Overview }
import ./layout { Field }

// A team listens from the same posts for several days, so this starts from their latest morning.
// That's the latest as the form opens, since `earlier` follows other people's changes.
pub view NewMorningDialog(earlier: [ListedMorning], on.close) {
  var first_offered = earlier.first().map(it => copy it.details)
  var posts_from = copy (earlier.first()?.id else "")
  var draft = Draft<Details>.blank().preset((edit new) => {
    if @first_offered is some(latest) {
      new.site.set(latest.site)
      new.declination.set(latest.declination)
    }
  })

  // The choice stays on a morning that has been deleted, which the server refuses to copy.
  live is_deleted = @posts_from != "" and not earlier.any(it => it.id == @posts_from)
  live has_choice = @first_offered is not none or @is_deleted or not earlier.is_empty()

  <dialog.Dialog aria-label="Plan a morning" on.close={on.close()}>
    <form
      edits={edit @draft}
      key={1}
      on.submit={
        id = await Server.mornings.plan(form)
        router.push("/mornings/{id}")
      }
    >
      <h2>"Plan a morning"</h2>
      <DetailsFields details={edit @draft}/>
      if @has_choice {
        <label>
          "Posts and listeners"
          <select name="posts_from" value={edit @posts_from}>
            <option value="">"Start with none"</option>
            if @is_deleted { <option value={@posts_from}>"A deleted morning"</option> }
            for morning in earlier {
              <option value={morning.id}>
                "As on {locale.date(morning.details.date)}, at {morning.details.site}"
              </option>
            }
          </select>
        </label>
      }
      if @is_deleted {
        <p class="alert warning" role="alert">
          "The morning that you chose has been deleted. Choose again."
        </p>
      }
      <footer>
        <button type="button" on.click={on.close()}>"Cancel"</button>
        <button class="primary">"Create morning"</button>
      </footer>
    </form>
  </dialog.Dialog>
}

pub view EditMorningDialog(morning: Overview, on.close) {
  var draft = Draft.of(morning.details)
  live decision = calls.deciding_on(morning.details)
  live may_delete = morning.closed_at is none and morning.posts.all(post => post.song_count == 0)

  fn delete() {
    detail = "Its posts go with it."
    if await dialog.confirm(
      "Delete this morning?",
      detail: detail,
      accept: "Delete",
      is_destructive: true,
    ) {
      await Server.mornings.delete(morning.id, @decision.seen)
      router.replace("/")
    }
  }

  <dialog.Dialog aria-label="Edit the morning" on.close={on.close()}>
    <form
      edits={edit @draft}
      key={morning.id}
      on.submit={
        await Server.mornings.change(morning.id, form)
        on.close()
      }
    >
      <h2>"Edit the morning"</h2>
      <DetailsFields details={edit @draft}/>
      <footer>
        if @may_delete {
          <button type="button" class="ghost danger apart" on.click={await delete()}>
            "Delete morning"
          </button>
        }
        <button type="button" on.click={on.close()}>"Cancel"</button>
        <button class="primary">"Save"</button>
      </footer>
    </form>
  </dialog.Dialog>
}

view DetailsFields(edit details: Draft<Details>) {
  <Field label="Site" value={edit @details.site} required autofocus/>
  <Field label="Date" type="date" value={edit @details.date} required/>
  <Field
    label="Compass declination (°)"
    type="number"
    value={edit @details.declination}
    required
    aria-describedby="declination-hint"
  />
  <small id="declination-hint" class="hint">
    "This is added to every bearing before it's drawn. Enter -15 if compasses point 15° west of your grid's north, or 0 if they agree with it."
  </small>
}
