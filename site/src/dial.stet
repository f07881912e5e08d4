// A compass card, which shows the bearing that's been typed and sets one when it's tapped.
import ../../share/units { Heading }
import ./frame { Spot }

const middle = Spot { x: 0.0, y: 0.0 }

// It takes a tap and not a drag, so that a thumb that scrolls past can't change a bearing. Screen
// readers skip it, since the field beside it does the same job.
pub view Dial(degrees: Int?, on.turn: Heading) {
  // A click's own position is rounded to a pixel, which is over a degree near the middle.
  var pressed: Heading = 0

  <svg
    class="dial"
    viewBox="-100 -100 200 200"
    role="presentation"
    aria-hidden="true"
    on.pointerdown={
      @pressed = heading_of(event.x - event.width / 2.0, event.height / 2.0 - event.y)
    }
    on.click={on.turn(@pressed)}
  >
    <circle class="face" r="98"/>
    for tick in 0..36 {
      <line y1="-98" y2={if tick % 3 == 0 { -86 } else { -92 }} transform="rotate({tick * 10})"/>
    }
    for i, label in ["N", "30", "60", "E", "120", "150", "S", "210", "240", "W", "300", "330"]
        key i {
      spot = middle.toward(i * 30, 73.0)
      <text x={spot.x} y={spot.y} class.cardinal={i % 3 == 0}>{label}</text>
    }
    if degrees is some(turned) {
      <path class="needle" d="M0-96 7 0 0 12-7 0Z" transform="rotate({turned})"/>
    }
    <circle class="pivot" r="3"/>
  </svg>
}

fn heading_of(right: F64, up: F64) -> Heading {
  right.atan2(up).to_degrees().round().to_int_clamped().floor_mod(360)
}

expect heading_of(0.0, 5.0) == 0 and heading_of(5.0, 0.0) == 90 and heading_of(-5.0, 5.0) == 315
expect heading_of(-0.001, 5.0) == 0
