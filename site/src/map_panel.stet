// A closed morning's map, with what it adds up to beside it.
import icons { Icon }
import ../../share/units { Minute }
import ../../src/results { Results }
import ./chorus { Chorus, find_choruses, whole_morning }
import ./chorus_picker { ChorusPicker }
import ./crossing_card { BearingLine, CrossingCard }
import ./crossing_facts { is_supported, minute_of }
import ./likely_group_list { LikelyGroupList }
import ./song_map { SongMap }
import ./survey_lines { MorningSurveys }

// `chosen` is a position in the list of crossings.
pub view MapPanel(results: Results, surveys: MorningSurveys, edit chosen: Int?) {
  var picked: Minute? = none  // a minute of the chorus that's shown
  live choruses = find_choruses(results.bearings.map(it => it.bearing.minute()))
  live shown =
    @choruses.first_where(it => @picked is some(minute) and it.has(minute)) else whole_morning

  fn show(minute: Minute?) { (@picked, @chosen) = (minute, none) }

  if results.bearings.is_empty() and results.set_aside.is_empty() {
    <div class="empty">
      <Icon name={icons.ear}/>
      <h2>"A silent morning"</h2>
      <p>"There are no bearings to draw."</p>
    </div>
    return
  }

  <div class="stack">
    <ChorusPicker
      results={results}
      choruses={@choruses}
      shown={@shown}
      on.pick={show(if value == whole_morning { none } else { value.from })}
    />
    <div class="halves map-panel">
      <SongMap results={results} shown={@shown} chosen={edit @chosen}/>
      <div class="stack beside-map">
        <Totals results={results} shown={@shown}/>
        if not results.set_aside.is_empty() {
          <p class="warning">
            "The map leaves out {results.set_aside.size.with_noun("bearing", "bearings")} that a leader set aside."
          </p>
        }
        if @chosen is some(number) and results.crossings.get(number) is some(crossing) {
          <CrossingCard results={results} crossing={crossing} on.close={@chosen = none}/>
        } else if @shown == whole_morning {
          <LikelyGroupList groups={results.groups} surveys={surveys} on.pick={show(value)}/>
        } else {
          <ChorusBearings results={results} shown={@shown}/>
        }
      </div>
    </div>
  </div>
}

view Totals(results: Results, shown: Chorus) {
  live crossings = results.crossings.filter(it => shown.has(minute_of(results, it)))

  <dl class="stats">
    <div>
      <dt>"Bearings"</dt><dd>"{results.bearings.count(it => shown.has(it.bearing.minute()))}"</dd>
    </div>
    <div><dt>"Crossings"</dt><dd>"{@crossings.size}"</dd></div>
    <div><dt>"Supported"</dt><dd>"{@crossings.count(is_supported)}"</dd></div>
  </dl>
}

view ChorusBearings(results: Results, shown: Chorus) {
  <section class="stack heard" aria-label="Bearings">
    <h2>"Heard at {shown.label()}"</h2>
    <ul class="list">
      for plotted in results.bearings if shown.has(plotted.bearing.minute()) {
        <BearingLine results={results} plotted={plotted}/>
      }
    </ul>
  </section>
}
