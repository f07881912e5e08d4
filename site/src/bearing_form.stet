// The forms in which a listener reports a song, and corrects or withdraws one.
import calls
import drafts
import editing { Draft }
import icons { Icon }
import locale
import time
import widgets/dialog
import widgets/toasts
import ../../share/bearing { Bearing, StartTime }
import ../../src/bearings { OwnBearing }
import ./dial { Dial }
import ./layout { Field }
import ./taps { TapButton, take_tap }

pub view ReportForm(morning_id: Text, post_id: Text) {
  var draft = Draft<Bearing>.blank()
  var is_sending = false

  <form
    class="report"
    edits={edit @draft}
    key={post_id}
    on.submit={
      @is_sending = true
      on_exit(() => @is_sending = false)
      await Server.bearings.report(morning_id, post_id, form)
      form.reset()
      toasts.show("Song reported", kind: :success, duration: 2s)
    }
  >
    // The time comes first, since finding the direction can take longer than the minute.
    <div class="field-pair began">
      <Field label="Song began at" type="time" value={edit @draft.began} required/>
      <TapButton
        class="just-now"
        is_sending={@is_sending}
        on.tap={if this_minute() is some(now) { @draft.began.set(now) }}
      >
        <Icon name={icons.clock}/>"Just now"
      </TapButton>
    </div>
    <DirectionFields bearing={edit @draft} is_sending={@is_sending}/>

    // The page by itself keeps only typing, and not what Just now or the dial has entered.
    <drafts.Autosave name="song at {post_id}"/>
    <button class="primary">"Report song"</button>
  </form>
}

// By the device's own clock and time zone.
fn this_minute() -> StartTime? {
  now = Clock.now()
  local = time.time_of_day(now + try locale.utc_offset(now))
  StartTime.of(time.TimeOfDay { ..local, second: 0, ms: 0 })
}

pub view CorrectionDialog(morning_id: Text, song: OwnBearing, on.close) {
  var draft = Draft.of(song.bearing)
  var is_sending = false
  live decision = calls.deciding_on(song)

  <dialog.Dialog aria-label="Correct a song" on.close={on.close()}>
    <form
      edits={edit @draft}
      key={song.id}
      on.submit={
        @is_sending = true
        on_exit(() => @is_sending = false)
        await Server.bearings.correct(morning_id, song.id, form)
        on.close()
      }
    >
      <h2>"Correct a song"</h2>
      <Field label="Song began at" type="time" value={edit @draft.began} required/>
      <DirectionFields bearing={edit @draft} is_sending={@is_sending}/>
      <footer>
        <button
          type="button"
          class="ghost danger apart"
          on.click={await Server.bearings.withdraw(morning_id, @decision.seen)}
        >
          "Withdraw"
        </button>
        <button type="button" on.click={on.close()}>"Cancel"</button>
        <button class="primary">"Save"</button>
      </footer>
    </form>
  </dialog.Dialog>
}

view DirectionFields(edit bearing: Draft<Bearing>, is_sending: Bool) {
  <div class="field-pair direction">
    <div class="stack">
      <Field
        label="Compass bearing (°)"
        inputmode="numeric"
        placeholder="0 to 360"
        autocomplete="off"
        value={edit @bearing.degrees}
        required
      />
      <Field label="Note" placeholder="Optional" autocomplete="off" value={edit @bearing.note}/>
    </div>
    <Dial
      degrees={@bearing.degrees.value().map(it => Int(it))}
      on.turn={take_tap(is_sending, () => @bearing.degrees.set(value))}
    />
  </div>
}
