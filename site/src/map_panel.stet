// A closed morning's map, with what it adds up to beside it.
import icons { Icon }
import ../../src/results { Results }
import ./crossing_card { CrossingCard }
import ./song_map { SongMap, is_supported }

pub view MapPanel(results: Results) {
  var chosen: Int? = none  // a position in the list of crossings

  if results.bearings.is_empty() {
    <div class="empty">
      <Icon name={icons.ear}/>
      <h2>"A silent morning"</h2>
      <p>"There are no bearings to draw."</p>
    </div>
    return
  }

  <div class="halves map-panel">
    <SongMap results={results} chosen={edit @chosen}/>
    <div class="stack beside-map">
      <Totals results={results}/>
      if @chosen is some(number) and results.crossings.get(number) is some(crossing) {
        <CrossingCard results={results} crossing={crossing} on.close={@chosen = none}/>
      }
    </div>
  </div>
}

view Totals(results: Results) {
  <dl class="stats">
    <div><dt>"Bearings"</dt><dd>"{results.bearings.size}"</dd></div>
    <div><dt>"Crossings"</dt><dd>"{results.crossings.size}"</dd></div>
    <div><dt>"Supported"</dt><dd>"{results.crossings.count(is_supported)}"</dd></div>
  </dl>
}
