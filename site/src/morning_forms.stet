// The form in which a leader plans a morning.
import editing { Draft }
import router
import widgets/dialog
import ../../src/mornings { Details }
import ./layout { Field }

pub view NewMorningDialog(on.close) {
  var draft = Draft<Details>.blank()

  <dialog.Dialog aria-label="Plan a morning" on.close={on.close()}>
    <form
      edits={edit @draft}
      key={1}
      on.submit={
        id = await Server.mornings.plan(form)
        router.push("/mornings/{id}")
      }
    >
      <h2>"Plan a morning"</h2>
      <DetailsFields details={edit @draft}/>
      <footer>
        <button type="button" on.click={on.close()}>"Cancel"</button>
        <button class="primary">"Create morning"</button>
      </footer>
    </form>
  </dialog.Dialog>
}

view DetailsFields(edit details: Draft<Details>) {
  <Field label="Site" value={edit @details.site} required autofocus/>
  <Field label="Date" type="date" value={edit @details.date} required/>
  <Field
    label="Compass declination (°)"
    type="number"
    value={edit @details.declination}
    required
    aria-describedby="declination-hint"
  />
  <small id="declination-hint" class="hint">
    "This is added to every bearing before it's drawn. Enter -15 if compasses point 15° west of your grid's north, or 0 if they agree with it."
  </small>
}
