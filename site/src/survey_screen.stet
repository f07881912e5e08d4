// One survey, with its mornings and what they add up to.
import icons { Icon }
import locale
import ../../src/mornings { ListedMorning }
import ../../src/surveys
import ./layout { Shell }
import ./survey_forms { EditSurveyDialog }
import ./words

view SurveyScreen(id: Text) at "/surveys/{id}" in Shell {
  live survey = await Server.surveys.overview(id)
  live all_mornings = await Server.mornings.list()
  var is_editing = false

  <title>{@survey.details.name}</title>
  <header>
    <hgroup>
      <h1 class="note">{@survey.details.name}</h1>
      <p>"Reach {words.meters(@survey.details.reach)}"</p>
    </hgroup>
    <div class="row">
      <button class="ghost" aria-label="Edit the survey" on.click={@is_editing = true}>
        <Icon name={icons.pencil}/>"Edit"
      </button>
    </div>
  </header>
  <SurveyMornings mornings={@all_mornings.filter(it => @survey.details.morning_ids.has(it.id)).reversed()}/>
  if @is_editing { <EditSurveyDialog survey={@survey} on.close={@is_editing = false}/> }
}

view SurveyMornings(mornings: [ListedMorning]) {
  <div class="stack">
    <h2>{mornings.size.with_noun("morning", "mornings")}</h2>
    if mornings.is_empty() { <p class="muted">"Edit the survey to choose its mornings."</p> }
    <ul class="list survey-mornings">
      for morning in mornings {
        <li>
          <div>
            <a href="/mornings/{morning.id}">{locale.date(morning.details.date)}</a>
            <small class="note">{morning.details.site}</small>
          </div>
          if not morning.is_closed { <span class="badge warning">"Waiting"</span> }
        </li>
      }
    </ul>
    if mornings.any(it => not it.is_closed) {
      <small class="muted">"A morning that's waiting adds nothing until it's closed."</small>
    }
  </div>
}
