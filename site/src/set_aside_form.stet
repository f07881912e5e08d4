// Asks a leader why they're leaving a bearing out of the crossings.
import widgets/dialog
import ../../src/set_aside { BearingId }
import ./layout { Field }

pub view SetAsideDialog(bearing: BearingId, label: Str, on.close) {
  <dialog.Dialog aria-label="Set a bearing aside" on.close={on.close()}>
    <form
      key={bearing.id}
      on.submit={
        await Server.set_aside.add(bearing, form)
        on.close()
      }
    >
      <h2>"Set aside {label}?"</h2>
      <p class="muted">
        "It will be left off the map, and stay in this table with your reason. You can restore it later."
      </p>
      <Field label="Reason" name="reason" required autofocus autocomplete="off"/>
      <footer>
        <button type="button" on.click={on.close()}>"Cancel"</button>
        <button class="primary">"Set aside"</button>
      </footer>
    </form>
  </dialog.Dialog>
}
