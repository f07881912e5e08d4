// The forms in which a leader enters a survey's named group, and changes or removes one.
import calls
import editing { Draft }
import widgets/dialog
import ../../share/units { Point }
import ../../src/named_groups { GroupDetails, ShownGroup }
import ./layout { Field }
import ./position_fields { PositionFields }

// `at` is the position of the unnamed group that's being named, if any.
pub view NewGroupDialog(survey_id: Text, at: Point?, on.close) {
  // It's entered as text, since it may be farther out than the form will accept.
  var draft = Draft<GroupDetails>.blank().preset((edit new) => {
    if at is some(point) {
      editing.enter(edit new.position.east, "{point.east}")
      editing.enter(edit new.position.north, "{point.north}")
    }
  })

  <dialog.Dialog aria-label="Name a group" on.close={on.close()}>
    <form
      edits={edit @draft}
      key={survey_id}
      on.submit={
        await Server.named_groups.add(survey_id, form)
        on.close()
      }
    >
      <h2>"Name a group"</h2>
      <GroupFields group={edit @draft}/>
      <footer>
        <button type="button" on.click={on.close()}>"Cancel"</button>
        <button class="primary">"Add group"</button>
      </footer>
    </form>
  </dialog.Dialog>
}

pub view EditGroupDialog(survey_id: Text, group: ShownGroup, on.close) {
  var draft = Draft.of(group.details)
  live decision = calls.deciding_on(group.details)

  <dialog.Dialog aria-label="Edit a group" on.close={on.close()}>
    <form
      edits={edit @draft}
      key={group.id}
      on.submit={
        await Server.named_groups.change(survey_id, group.id, form)
        on.close()
      }
    >
      <h2>"Edit {group.details.name}"</h2>
      <GroupFields group={edit @draft}/>
      <footer>
        <button
          type="button"
          class="ghost danger apart"
          on.click={await Server.named_groups.remove(survey_id, group.id, @decision.seen)}
        >
          "Remove group"
        </button>
        <button type="button" on.click={on.close()}>"Cancel"</button>
        <button class="primary">"Save"</button>
      </footer>
    </form>
  </dialog.Dialog>
}

view GroupFields(edit group: Draft<GroupDetails>) {
  <Field label="Name" value={edit @group.name} required autofocus autocomplete="off"/>
  <PositionFields position={edit @group.position}/>
  <small class="hint">
    "For a group that's west or south of camp, enter a negative distance. It stays where you put it."
  </small>
}
