// What the screens share.
import avatar { Avatar }
import drafts
import icons { Icon }
import router
import widgets/dialog
import widgets/toasts
import ../../src/account
import ./sign_in { SignInAgain }

// Goes around every screen.
pub view Layout(children: view()) {
  <title>"Where the Songs Cross"</title>
  if Server.session_ended { <SignInAgain/> }

  // An invisible screen keeps its typing and its scroll position.
  <div class.signed-out={Server.session_ended}>children()</div>

  // The last title wins, and the screen's may be private.
  if Server.session_ended { <title>"Sign in again"</title> }
}

// The frame of a screen that needs no account. It isn't a layout, since the error page can only be
// in the outermost one.
pub view Entrance(children: view()) {
  <main class="flow narrow entrance">
    <a class="wordmark" href="/"><Icon name={icons.radar}/>"Where the Songs Cross"</a>
    children()
  </main>
}

// Goes around the screens of someone who has signed in.
pub view Shell(children: view()) in Layout {
  live name = await Server.account.my_name()
  live is_leader = await Server.account.is_leader()
  live section = router.segments().first() else "mornings"

  task live { await Server.follow_changes() }

  <div class="shell">
    <header>
      <a class="brand" href="/"><Icon name={icons.radar}/>"Where the Songs Cross"</a>
      <nav>
        <a href="/" aria-current={if @section == "mornings" { "page" }}>
          <Icon name={icons.sunrise}/>"Mornings"
        </a>
        if @is_leader {
          <a href="/surveys" aria-current={if @section == "surveys" { "page" }}>
            <Icon name={icons.layers}/>"Surveys"
          </a>
          <a href="/people" aria-current={if @section == "people" { "page" }}>
            <Icon name={icons.users}/>"People"
          </a>
        }
        <a href="/method" aria-current={if @section == "method" { "page" }}>
          <Icon name={icons.book_open}/>"How it works"
        </a>
      </nav>
      <a class="account-link" href="/account" aria-label="Your account, {@name}">
        <Avatar name={@name}/><span class="wide-only">{@name}</span>
      </a>
    </header>
    <main class="flow">
      <drafts.UnsavedDrafts/>
      children()
    </main>
  </div>
  <dialog.ConfirmDialog/>
  <toasts.ToastList/>
}

// An input and its label. If what's typed is refused, Stet puts the reason after the label, inside
// the div.
pub view Field(label: Str, ...input) {<div><label>{label} <input .../></label></div>}

// A form that edits needs a `key`, and starts afresh when that changes. This is for a form that's
// never given another record.
pub const same_record = 1
