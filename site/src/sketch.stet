// A small picture of the whole idea: three posts' rays meet at a singing group.

pub view Sketch() {
  <svg
    class="sketch"
    viewBox="0 0 360 150"
    role="img"
    aria-label="Rays from three posts cross at a song"
  >
    for column in 1..12 {
      <line class="rule" x1={column * 30} x2={column * 30} y1="0" y2="150"/>
    }
    for row in 1..5 {
      <line class="rule" x1="0" x2="360" y1={row * 30} y2={row * 30}/>
    }
    for radius in [14, 26, 38] { <circle class="song" cx="195" cy="60" r={radius}/> }
    <SketchPost number={0} x={45} y={120}/>
    <SketchPost number={1} x={285} y={125}/>
    <SketchPost number={2} x={90} y={22}/>
    <circle class="group" cx="195" cy="60" r="6"/>
  </svg>
}

// Its ray goes through the song and off the edge.
view SketchPost(number: Int, x: Int, y: Int) {
  <g class="post post-{number}">
    <line x1={x} y1={y} x2={x + 3 * (195 - x)} y2={y + 3 * (60 - y)}/>
    <rect x={x - 5} y={y - 5} width="10" height="10" rx="2"/>
  </g>
}
