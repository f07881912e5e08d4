// Says which bearings made a crossing, and which support it.
import icons { Icon }
import ../../share/units { Point }
import ../../src/results { PlottedBearing, PlottedCrossing, Results }
import ./posts_panel { PostName }
import ./words

pub view CrossingCard(results: Results, crossing: PlottedCrossing, on.close) {
  <section class="card stack crossing-card" aria-label="Chosen crossing">
    <div class="row">
      <hgroup>
        <h2>{words.place(crossing.point)}</h2>
        <p>"The rays meet at {crossing.angle}°."</p>
      </hgroup>
      <button class="ghost icon end" aria-label="Close this crossing" on.click={on.close()}>
        <Icon name={icons.x}/>
      </button>
    </div>
    <ul class="list">
      for number in [crossing.first, crossing.second] {
        plotted = results.bearings[number]
        <BearingLine results={results} plotted={plotted}>
          "{words.meters(origin_of(results, plotted).distance_to(crossing.point))} away"
        </BearingLine>
      }
    </ul>
    if crossing.support.is_empty() {
      <p class="muted">"No third post supports it, so the two may have heard different groups."</p>
    } else {
      <h3 class="success">"Supported by"</h3>
      <ul class="list">
        for number in crossing.support {
          plotted = results.bearings[number]
          <BearingLine results={results} plotted={plotted}>
            "{miss(origin_of(results, plotted), plotted.heading, crossing.point)}° off"
          </BearingLine>
        }
      </ul>
    }
  </section>
}

pub view BearingLine(results: Results, plotted: PlottedBearing, children: view()) {
  live post = results.posts[plotted.post]

  <li>
    <div>
      <PostName name={@post.details.name} number={@post.number}/>
      " at {words.clock(plotted.bearing.minute())}, {words.degrees(plotted.bearing.degrees)}"
      if not plotted.bearing.note.is_blank() { <small class="note">{plotted.bearing.note}</small> }
    </div>
    <span class="muted">children()</span>
  </li>
}

fn origin_of(results: Results, plotted: PlottedBearing) -> Point {
  results.posts[plotted.post].details.position.point()
}

// By how many degrees a heading misses a point, to either side.
fn miss(from: Point, heading: Int, to: Point) -> Int {
  toward = F64(to.east - from.east).atan2(F64(to.north - from.north)).to_degrees()
  ((toward - F64(heading) + 180.0).floor_mod(360.0) - 180.0).abs().round().to_int_clamped()
}

expect miss(Point { east: 5, north: 0 }, each(356, 4), Point { east: 5, north: 90 }) == 4
