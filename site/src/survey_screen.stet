// One survey, with its mornings and what they add up to.
import icons { Icon }
import locale
import ../../share/units { Point }
import ../../src/merging { Status }
import ../../src/mornings { ListedMorning }
import ../../src/survey_results { SurveyGroup, SurveyResults }
import ../../src/surveys { SurveyOverview }
import ./downloads
import ./layout { Shell }
import ./survey_forms { EditSurveyDialog }
import ./survey_group_card { SurveyGroupCard }
import ./survey_group_forms { EditGroupDialog, NewGroupDialog }
import ./survey_map { SurveyMap }
import ./survey_table { SurveyTable }
import ./words

view SurveyScreen(id: Text) at "/surveys/{id}" in Shell {
  live survey = await Server.surveys.overview(id)
  live all_mornings = await Server.mornings.list()
  live results = Server.survey_results.of(id)
  live mornings = @all_mornings.filter(it => @survey.details.morning_ids.has(it.id)).reversed()
  var is_editing = false

  <title>{@survey.details.name}</title>
  <header>
    <hgroup>
      <h1 class="note">{@survey.details.name}</h1>
      <p>"Reach {words.meters(@survey.details.reach)}"</p>
    </hgroup>
    <div class="row">
      if @results is some(results) {
        <button on.click={downloads.download_survey(@survey.details.name, results.groups)}>
          <Icon name={icons.download}/>"Download CSV"
        </button>
      }
      <button class="ghost" aria-label="Edit the survey" on.click={@is_editing = true}>
        <Icon name={icons.pencil}/>"Edit"
      </button>
    </div>
  </header>
  if @results is some(results) {
    <Merged survey={@survey} mornings={@mornings} results={results}/>
  } else {
    <p class="muted" role="status">"Merging the mornings…"</p>
  }
  if @is_editing {
    <EditSurveyDialog survey={@survey} on.close={@is_editing = false}/>
  }
}

// Unnamed groups are renumbered as the survey changes, so one is known by its first likely group.
fn identity(group: SurveyGroup) -> Text {
  group.named_id else "{group.joined[0].morning_id} {group.joined[0].number}"
}

view Merged(survey: SurveyOverview, mornings: [ListedMorning], results: SurveyResults) {
  var picked_identity: Text? = none
  live picked = results.groups.find_where(it => identity(it) == @picked_identity)

  <Totals groups={results.groups}/>
  <div class="halves survey-panel">
    <div id="survey-map">
      <SurveyMap results={results} picked={@picked} on.pick={@picked_identity = identity(value)}/>
    </div>
    <div class="stack">
      if @picked is some(place) {
        <SurveyGroupCard group={results.groups[place]} on.close={@picked_identity = none}/>
      }
      <SurveyMornings mornings={mornings}/>
    </div>
  </div>
  <Groups
    survey={survey}
    groups={results.groups}
    on.pick={
      @picked_identity = identity(value)
      Window.scroll_into_view("survey-map")
    }
  />
}

view Totals(groups: [SurveyGroup]) {
  <dl class="stats">
    for status in Status.all {
      <div><dt>{words.status(status)}</dt><dd>"{groups.count(it => it.status == status)}"</dd></div>
    }
  </dl>
}

// A new group has a position to start from if it's an unnamed one that's being named.
type GroupForm = new(at: Point?) | saved(id: Text)

view Groups(survey: SurveyOverview, groups: [SurveyGroup], on.pick: SurveyGroup) {
  var open: GroupForm? = none

  <section class="stack">
    <div class="row">
      <h2>"Groups"</h2>
      <button class="end" on.click={@open = :new(none)}>
        <Icon name={icons.plus}/>"Add a named group"
      </button>
    </div>
    <SurveyTable
      groups={groups}
      on.pick={on.pick(value)}
      on.edit={@open = if value.named_id is some(id) { :saved(id) } else { :new(value.point) }}
    />
  </section>
  match @open {
    some(:new(at)) => <NewGroupDialog survey_id={survey.id} at={at} on.close={@open = none}/>
    some(:saved(id)) => if survey.named_groups.first_where(it => it.id == id) is some(group) {
      <EditGroupDialog survey_id={survey.id} group={group} on.close={@open = none}/>
    }
    none => {}
  }
}

view SurveyMornings(mornings: [ListedMorning]) {
  <div class="stack">
    <h2>{mornings.size.with_noun("morning", "mornings")}</h2>
    if mornings.is_empty() {
      <p class="muted">"Edit the survey to choose its mornings."</p>
    }
    <ul class="list survey-mornings">
      for morning in mornings {
        <li>
          <div>
            <a href="/mornings/{morning.id}">{locale.date(morning.details.date)}</a>
            <span class="muted note">" {morning.details.site}"</span>
          </div>
          if not morning.is_closed { <span class="badge warning">"Waiting"</span> }
        </li>
      }
    </ul>
    if mornings.any(it => not it.is_closed) {
      <small class="muted">"A morning that's waiting adds nothing until it's closed."</small>
    }
  </div>
}
