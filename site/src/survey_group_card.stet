// Says where each morning placed the group that has been picked on a survey's map.
import icons { Icon }
import ../../src/survey_results { SurveyGroup }
import ./survey_table { MorningLink }
import ./words

pub view SurveyGroupCard(group: SurveyGroup, on.close) {
  <section class="card stack group-card" aria-label="Picked group">
    <div class="row">
      <hgroup>
        <h2>{group.name}</h2>
        <p>"{words.status(group.status)} · {words.place(group.point)}"</p>
      </hgroup>
      <button class="ghost icon end" aria-label="Close this group" on.click={on.close()}>
        <Icon name={icons.x}/>
      </button>
    </div>
    if group.joined.is_empty() {
      <p class="muted">"No morning's likely group has joined it."</p>
    }
    <ul class="list">
      for i, likely in group.joined key i {
        <li>
          <div><MorningLink likely={likely}/><small>{words.place(likely.point)}</small></div>
          <span class="muted">{likely.song_count.with_noun("song", "songs")}</span>
        </li>
      }
    </ul>
  </section>
}
