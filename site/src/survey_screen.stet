// One survey, with its mornings and what they add up to.
import icons { Icon }
import locale
import ../../share/survey { Point }
import ../../src/merging { Status }
import ../../src/mornings { ListedMorning }
import ../../src/survey_results { SurveyGroup }
import ../../src/surveys { SurveyOverview }
import ./downloads
import ./group_forms { EditGroupDialog, NewGroupDialog }
import ./layout { Shell }
import ./survey_forms { EditSurveyDialog }
import ./survey_table { SurveyTable }
import ./words

view SurveyScreen(id: Text) at "/surveys/{id}" in Shell {
  live survey = await Server.surveys.overview(id)
  live all_mornings = await Server.mornings.list()
  live results = Server.survey_results.of(id)
  var is_editing = false

  <title>{@survey.details.name}</title>
  <header>
    <hgroup>
      <h1 class="note">{@survey.details.name}</h1>
      <p>"Reach {words.meters(@survey.details.reach)}"</p>
    </hgroup>
    <div class="row">
      if @results is some(results) {
        <button on.click={downloads.download_survey(@survey.details.name, results.groups)}>
          <Icon name={icons.download}/>"Download CSV"
        </button>
      }
      <button class="ghost" aria-label="Edit the survey" on.click={@is_editing = true}>
        <Icon name={icons.pencil}/>"Edit"
      </button>
    </div>
  </header>
  if @results is some(results) {
    <Totals groups={results.groups}/>
    <Groups survey={@survey} groups={results.groups}/>
  } else {
    <p class="muted" role="status">"Merging the mornings…"</p>
  }
  <SurveyMornings
    mornings={@all_mornings.filter(it => @survey.details.morning_ids.has(it.id)).reversed()}
  />
  if @is_editing {
    <EditSurveyDialog survey={@survey} on.close={@is_editing = false}/>
  }
}

view Totals(groups: [SurveyGroup]) {
  <dl class="stats">
    for status in Status.all {
      <div><dt>{words.status(status)}</dt><dd>"{groups.count(it => it.status == status)}"</dd></div>
    }
  </dl>
}

// A new group has a position to start from if it's an unnamed one that's being named.
type GroupForm = new(at: Point?) | saved(id: Text)

view Groups(survey: SurveyOverview, groups: [SurveyGroup]) {
  var open: GroupForm? = none

  <section class="stack">
    <div class="row">
      <h2>"Groups"</h2>
      <button class="end" on.click={@open = :new(none)}>
        <Icon name={icons.plus}/>"Add a named group"
      </button>
    </div>
    <SurveyTable
      groups={groups}
      on.edit={@open = if value.named_id is some(id) { :saved(id) } else { :new(value.point) }}
    />
  </section>
  match @open {
    some(:new(at)) => <NewGroupDialog survey_id={survey.id} at={at} on.close={@open = none}/>
    some(:saved(id)) => if survey.named_groups.first_where(it => it.id == id) is some(group) {
      <EditGroupDialog survey_id={survey.id} group={group} on.close={@open = none}/>
    }
    none => {}
  }
}

view SurveyMornings(mornings: [ListedMorning]) {
  <div class="stack">
    <h2>{mornings.size.with_noun("morning", "mornings")}</h2>
    if mornings.is_empty() {
      <p class="muted">"Edit the survey to choose its mornings."</p>
    }
    <ul class="list survey-mornings">
      for morning in mornings {
        <li>
          <div>
            <a href="/mornings/{morning.id}">{locale.date(morning.details.date)}</a>
            <small class="note">{morning.details.site}</small>
          </div>
          if not morning.is_closed { <span class="badge warning">"Waiting"</span> }
        </li>
      }
    </ul>
    if mornings.any(it => not it.is_closed) {
      <small class="muted">"A morning that's waiting adds nothing until it's closed."</small>
    }
  </div>
}
