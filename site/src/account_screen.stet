// A user's own account.
import editing { Draft }
import widgets/toasts
import ../../src/account { UserName }
import ./layout { Field, Shell, same_record }

view AccountScreen() at "/account" in Shell {
  live name = await Server.account.my_name()
  var is_changed = false

  <title>"Your account"</title>
  <header>
    <h1>"Your account"</h1>
    <button on.click={sign_out()}>"Sign out"</button>
  </header>
  <NameForm name={@name}/>
  <form
    class="card short-form"
    on.submit={
      @is_changed = false
      await Server.account.change_password(form)
      form.reset()
      @is_changed = true
    }
  >
    <Field
      label="Current password"
      name="old_password"
      type="password"
      required
      autocomplete="current-password"
    />
    <Field
      label="New password"
      name="new_password"
      type="password"
      required
      autocomplete="new-password"
    />
    <button class="primary">"Change password"</button>
    <p role="status">
      if @is_changed { "Your password has been changed." }
    </p>
  </form>
}

// Listeners share a laptop at camp, so one's unsent song mustn't stay on it once they sign out.
// Stet's `erase_unsent_at_sign_out` would also erase it when a session just ends, and
// `drafts.discard` would leave one that's being sent. These keys are this account's alone.
fn sign_out() {
  for key in Storage.keys(:unsent) { _ = Storage.set(:unsent, key, none) }

  // This waits for unfinished saves itself, and holds even if the tab is closed meanwhile.
  Server.sign_out("/")
}

view NameForm(name: UserName) {
  var draft = Draft.of(name)

  <form
    class="card short-form"
    edits={edit @draft}
    key={same_record}
    on.submit={
      await Server.account.rename(form)
      toasts.show("Your name has been changed.", kind: :success)
    }
  >
    <Field label="Your name" value={edit @draft} required autocomplete="name"/>
    <button>"Change name"</button>
  </form>
}
