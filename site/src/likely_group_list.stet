// Lists a morning's likely groups, each with a button for every song that placed it.
import ../../share/thresholds { group_radius }
import ../../share/units { Minute }
import ../../src/groups { Group }
import ./survey_lines { MorningSurveys, SurveyLines }
import ./words

pub view LikelyGroupList(groups: [Group], surveys: MorningSurveys, on.pick: Minute) {
  <section class="stack" aria-label="Likely groups">
    <h2>{groups.size.with_noun("likely group", "likely groups")}</h2>
    if groups.is_empty() {
      <p class="muted">"No third post supports any crossing, so no group can be placed."</p>
    } else {
      <ul class="list groups">
        for i, group in groups key i {
          <li>
            <span class="group-number" aria-label="Group {i + 1}">"{i + 1}"</span>
            <div>
              <b>{words.place(group.point)}</b>
              <small>
                "Sang at"
                for j, song in group.songs key j {
                  if j > 0 { ", " } else { " " }
                  <button class="link" on.click={on.pick(song.minute)}>
                    {words.clock(song.minute)}
                  </button>
                }
              </small>
              <SurveyLines surveys={surveys} number={i + 1} group={group}/>
            </div>
          </li>
        }
      </ul>
      if surveys.is_merging() { <p class="muted" role="status">"Merging its surveys…"</p> }
      <small class="muted">
        "Songs within {words.meters(group_radius)} count as one group. Only those that three posts agree on are used."
      </small>
    }
  </section>
}
