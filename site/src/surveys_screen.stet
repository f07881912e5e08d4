// Lists the surveys, which only leaders see.
import icons { Icon }
import ../../src/surveys
import ./layout { Shell }
import ./survey_forms { NewSurveyDialog }
import ./words

view SurveysScreen() at "/surveys" in Shell {
  live listed = await Server.surveys.list()
  var is_creating = false

  <title>"Surveys"</title>
  <header>
    <h1>"Surveys"</h1>
    <button class="primary" on.click={@is_creating = true}>
      <Icon name={icons.plus}/>"New survey"
    </button>
  </header>
  if @listed.is_empty() {
    <div class="empty">
      <Icon name={icons.layers}/>
      <h2>"No surveys yet"</h2>
      <p>"A survey puts a site's mornings together, in one map and one list."</p>
    </div>
  }
  <ul class="list surveys">
    for survey in @listed {
      <li>
        <div>
          <a class="note" href="/surveys/{survey.id}">{survey.details.name}</a>
          <small>
            "{survey.details.morning_ids.size.with_noun("morning", "mornings")} · Reach {words.meters(survey.details.reach)}"
          </small>
        </div>
      </li>
    }
  </ul>
  if @is_creating { <NewSurveyDialog on.close={@is_creating = false}/> }
}
