// What a listener has in front of them at their post: a form, and the songs that they've reported.
import icons { Icon }
import locale
import ../../src/bearings { OwnBearing }
import ../../src/mornings { Overview }
import ../../src/posts { ShownPost }
import ./bearing_form { CorrectionDialog, ReportForm }
import ./frame { Frame }
import ./morning_grid { MorningGrid, RayLine }
import ./posts_panel { PostName }
import ./today
import ./words

pub view ListeningPanel(morning: Overview, post: ShownPost) {
  live reported = Server.bearings.mine(morning.id)

  <div class="halves listening post-{post.number}">
    <div class="stack">
      <div class="card stack">
        <hgroup>
          <h2><PostName name={post.details.name} number={post.number}/></h2>
          <p>"{words.place(post.details.position.point())} of camp"</p>
        </hgroup>
        if today.date != morning.details.date {
          <p class="alert warning">
            "This is the morning of {locale.date(morning.details.date)}, and not today's."
          </p>
        }
        <ReportForm morning_id={morning.id} post_id={post.id}/>
        if morning.details.declination != 0 {
          <small class="muted">
            "Enter just what your compass reads. The map allows for the declination."
          </small>
        }
      </div>
      <FinishedBox morning_id={morning.id} post={post}/>
    </div>
    <div class="stack">
      if @reported is some(reported) {
        <Songs morning_id={morning.id} reported={reported}/>
        <OwnRays morning={morning} post={post} reported={reported}/>
      }
    </div>
  </div>
}

view FinishedBox(morning_id: Text, post: ShownPost) {
  // The box shows what's being saved until the server replies.
  live is_ticked =
    Server.bearings.set_finished.pending_for(morning_id)?.is_finished else post.is_finished

  <label class="card">
    <input
      type="checkbox"
      role="switch"
      checked={@is_ticked}
      on.change={Server.bearings.set_finished(morning_id, post.id, checked)}
    />
    "I've reported everything I heard"
  </label>
}

view Songs(morning_id: Text, reported: [OwnBearing]) {
  var edited_id: Text? = none

  <h2>"{reported.size.with_noun("song", "songs")} reported"</h2>
  <p class="sealed">
    <Icon name={icons.lock}/>"Nobody else sees your bearings until the leader closes the morning."
  </p>
  <ul class="list songs" tabindex="-1">
    for song in reported {
      (began, degrees) = (words.clock(song.bearing.minute()), words.degrees(song.bearing.degrees))
      <li>
        <div>
          <span class="reading"><time>{began}</time>" "<b>{degrees}</b></span>
          if not song.bearing.note.is_blank() { <small class="note">{song.bearing.note}</small> }
        </div>
        <button
          class="ghost icon"
          aria-label="Correct {began} at {degrees}"
          on.click={@edited_id = song.id}
        >
          <Icon name={icons.pencil}/>
        </button>
      </li>
    }
  </ul>
  if reported.first_where(it => it.id == @edited_id) is some(song) {
    <CorrectionDialog morning_id={morning_id} song={song} on.close={@edited_id = none}/>
  }
}

view OwnRays(morning: Overview, post: ShownPost, reported: [OwnBearing]) {
  live frame = Frame.around(morning_grid.post_points(morning.posts))

  <MorningGrid label="Your bearings" frame={@frame} posts={morning.posts}>
    view legend() {
      if not reported.is_empty() { <span>"The bold ray is your latest song."</span> }
    }
    view rays() {
      for i, song in reported {
        heading = song.bearing.heading(morning.details.declination)
        <RayLine frame={@frame} post={post} heading={heading} is_faint={i > 0}/>
      }
    }
  </MorningGrid>
}
