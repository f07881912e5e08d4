// The forms in which a leader creates a survey, and changes or deletes one.
import calls
import editing { Draft }
import locale
import router
import text_search
import widgets/combobox { MultiSelect, Option }
import widgets/dialog
import ../../share/survey { max_survey_mornings }
import ../../src/mornings { ListedMorning }
import ../../src/surveys { SurveyDetails, SurveyOverview }
import ./layout { Field, same_record }

pub view NewSurveyDialog(on.close) {
  var draft = Draft<SurveyDetails>.blank()

  <dialog.Dialog aria-label="New survey" on.close={on.close()}>
    <form
      edits={edit @draft}
      key={same_record}
      on.submit={
        id = await Server.surveys.create(form)
        router.push("/surveys/{id}")
      }
    >
      <h2>"New survey"</h2>
      <SurveyFields details={edit @draft}/>
      <footer>
        <button type="button" on.click={on.close()}>"Cancel"</button>
        <button class="primary">"Create survey"</button>
      </footer>
    </form>
  </dialog.Dialog>
}

pub view EditSurveyDialog(survey: SurveyOverview, on.close) {
  var draft = Draft.of(survey.details)
  live decision = calls.deciding_on(survey.details)

  fn delete() {
    detail = "Its named groups go with it. Its mornings stay as they are."
    if await dialog.confirm(
      "Delete this survey?",
      detail: detail,
      accept: "Delete",
      is_destructive: true,
    ) {
      await Server.surveys.delete(survey.id, @decision.seen)
      router.replace("/surveys")
    }
  }

  <dialog.Dialog aria-label="Edit the survey" on.close={on.close()}>
    <form
      edits={edit @draft}
      key={survey.id}
      on.submit={
        await Server.surveys.change(survey.id, form)
        on.close()
      }
    >
      <h2>"Edit the survey"</h2>
      <SurveyFields details={edit @draft}/>
      <footer>
        <button type="button" class="ghost danger apart" on.click={await delete()}>
          "Delete survey"
        </button>
        <button type="button" on.click={on.close()}>"Cancel"</button>
        <button class="primary">"Save"</button>
      </footer>
    </form>
  </dialog.Dialog>
}

view SurveyFields(edit details: Draft<SurveyDetails>) {
  live mornings = Server.mornings.list()
  var search = ""

  // One at a time, since the draft may hold too many until the form refuses them.
  fn choose(chosen: [Option]) {
    @details.morning_ids.clear()
    for option in chosen { @details.morning_ids.add().set(option.value) }
  }

  <Field label="Name" value={edit @details.name} required autofocus autocomplete="off"/>
  if @mornings is some(mornings) {
    <div>
      <label for="survey-mornings">"Mornings"</label>
      <MultiSelect
        id="survey-mornings"
        form-part={edit @details.morning_ids}
        chosen={@details.morning_ids.map(id => option_for(mornings, id.text()))}
        options={mornings
          .map(it => option_for(mornings, it.id))
          .filter(it => text_search.contains(it.label, @search))}
        no_options="No morning matches."
        on.search={@search = value}
        on.change={choose(value)}
      />
    </div>
    <small class="hint">
      "Choose up to {max_survey_mornings}, all measured from the same camp."
    </small>
  }
  <Field
    label="Reach (m)"
    type="number"
    value={edit @details.reach}
    required
    aria-describedby="reach-hint"
  />
  <small id="reach-hint" class="hint">
    "A morning's likely group joins one of the survey's groups if it's no farther away than this."
  </small>
}

// A morning may be deleted after it has been chosen, and before the form is saved.
fn option_for(mornings: [ListedMorning], id: Str) -> Option {
  morning = mornings.first_where(it => it.id == id)
    else return Option { value: id, label: "A deleted morning" }
  Option { value: id, label: "{locale.date(morning.details.date)}, {morning.details.site}" }
}
