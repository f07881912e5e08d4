// What a leader can do to a whole morning.
import calls { Seen }
import icons { Icon }
import locale
import widgets/dialog
import ../../src/mornings { Overview }
import ./morning_forms { EditMorningDialog }

pub view LeaderButtons(morning: Overview) {
  var is_editing = false

  <button class="ghost" aria-label="Edit the morning" on.click={@is_editing = true}>
    <Icon name={icons.pencil}/>"Edit"
  </button>
  if @is_editing {
    <EditMorningDialog morning={morning} on.close={@is_editing = false}/>
  }
  if morning.closed_at is none {
    <button class.primary={is_ready(morning)} on.click={await ask_and_close(morning)}>
      <Icon name={icons.lock_open}/>"Close the morning"
    </button>
  }
}

fn is_ready(morning: Overview) -> Bool {
  morning.still_listening.is_empty() and morning.posts.any(post => post.is_finished)
}

fn ask_and_close(morning: Overview) {
  waiting = copy morning.still_listening
  warning = if waiting.is_empty() {
    ""
  } else {
    "{locale.list(waiting)} {if waiting.size == 1 { "hasn't" } else { "haven't" }} finished. "
  }

  detail = "{warning}Every listener will see all the bearings, and nobody can add or change one. This can't be undone."
  if await dialog.confirm("Close the morning?", detail: detail, accept: "Close and reveal") {
    // allow(unchecked-edit): posts finish as the leader watches, and the question names the rest.
    await Server.mornings.close(morning.id, Seen.of(waiting))
  }
}
