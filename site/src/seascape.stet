// The sky and the sea. They don't roll with the ship, so a steady head is steady against them.
import ./motion { Vector }
import ./svg { translate }

const horizon = 452.0

// Each streak starts at its own height, and has a dash every 300 mm of its fall.
const rain_streaks: Text = List
  .filled_by(44, i => {
    top = -300 - i * i * 53 % 300
    "M {90 + 40 * i} {top}" + " l -9 30 m -81 270".repeat(4)
  })
  .join(" ")

pub view Seascape(seconds: F64) {
  <defs>
    <linearGradient id="sky" x2="0" y2="1">
      <stop class="zenith" offset="0"/>
      <stop class="midair" offset="0.55"/>
      <stop class="haze" offset="1"/>
    </linearGradient>
    <radialGradient id="glow">
      <stop stop-color="#fff6dc" stop-opacity="0.9" offset="0"/>
      <stop stop-color="#ffe2ae" stop-opacity="0.35" offset="0.3"/>
      <stop stop-color="#ffe2ae" stop-opacity="0" offset="1"/>
    </radialGradient>
  </defs>
  <rect fill="url(#sky)" width="1400" height={horizon + 1.0}/>
  <g class="sun">
    <circle fill="url(#glow)" cx="1085" cy="440" r="300"/>
    <circle fill="#fffaea" cx="1085" cy="440" r="34"/>
  </g>
  <Cloud x={880.0 - 5.0 * seconds} y={110.0} size={1.1}/>
  <Cloud x={420.0 - 3.5 * seconds} y={190.0} size={0.85}/>
  <Cloud x={1700.0 - 4.2 * seconds} y={80.0} size={1.0}/>
  <Cloud x={300.0 - 1.6 * seconds} y={425.0} size={0.55}/>
  <Cloud x={860.0 - 1.2 * seconds} y={436.0} size={0.36}/>
  <rect class="water far" y={horizon} width="1400" height="160"/>
  <Waves row={1} seconds={seconds}/>
  <Waves row={2} seconds={seconds}/>
  <Waves row={3} seconds={seconds}/>
  <path
    class="sun glitter"
    d="M 1048 457 h 74 M 1062 464 h 52 M 1034 473 h 44 m 16 0 h 40 M 1058 484 h 62 M 1030 498 h 34 m 30 0 h 50"
  />
}

// The rain is a sheet of dashes that slides down. It's always drawn, and only a gale shows it.
pub view Rain(seconds: F64) {
  live fallen = (seconds * 900.0).floor_mod(300.0)

  <path
    class="rain"
    d={rain_streaks}
    transform={translate(Vector { x: -0.3 * @fallen, y: @fallen })}
  />
}

// A cloud that drifts off the left comes back on the right.
view Cloud(x: F64, y: F64, size: F64) {
  <path
    class="cloud"
    transform="{translate(Vector { x: (x + 300.0).floor_mod(2000.0) - 300.0, y })} scale({size})"
    d="M -190 0 q 10 -20 52 -18 q 14 -30 60 -22 q 26 -38 78 -18 q 34 -6 50 22 q 46 -10 62 16 q 56 -2 84 20 z"
  />
}

// Nearer rows are larger, and slide past faster.
view Waves(row: Int, seconds: F64) {
  live length = F64(50 + 45 * row)
  live crest = " q {@length * 0.3} {3 * row} {@length * 0.6} 0 t {@length * 0.4} 0"
  live outline = "M 0 0{@crest.repeat(17)} v 160 H 0 z"
  live corner = Vector {
    x: -(seconds * F64(7 * row)).floor_mod(@length),
    y: horizon + F64(5 * row * row + 7 * row) + F64(row) * (seconds * 1.4 + F64(2 * row)).sin(),
  }

  <path class="water row-{row}" transform={translate(@corner)} d={@outline}/>
}
