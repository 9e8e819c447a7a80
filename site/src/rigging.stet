// The drawings of the ship and the line.
import ./hook { Hook }
import ./motion { Vector }
import ./rope { Rope }
import ./ship { Ship, keel, left_eye, right_eye }
import ./svg { pair, path_through, rotate, translate }

pub view Deck(ship: Ship, tautness: F64) {
  <g
    class="deck"
    transform="{translate(Vector { y: ship.heave() })} rotate({ship.roll().to_fixed(2)} {pair(keel)})"
  >
    <Mast x={62.0}/>
    <Mast x={1338.0}/>
    <Lantern roll={ship.roll()}/>
    <Rail/>
    <circle class="iron ring" transform={translate(left_eye)} cx="-13" r="12"/>
    <Tackle tautness={tautness}/>
  </g>
}

view Mast(x: F64) {
  <g transform={translate(Vector { x })}>
    <path class="wood" d="M -38 -120 h 76 l 6 860 h -88 z"/>
    <path class="shade" d="M -38 -120 h 24 l -2 860 h -28 z"/>
    <path class="grain" d="M 6 -40 v 180 m 14 20 v 70 m -18 70 v 130 m 22 -90 v 170"/>
    <rect class="iron" x="-45" y="249" width="90" height="26" rx="4"/>
    <path class="rivets" d="M -28 262 h 0 m 28 0 h 0 m 28 0 h 0"/>
    <path class="lashing" d="M -42 440 l 84 -5 m -84 14 l 84 -5 m -84 14 l 84 -5 m -84 14 l 84 -5"/>
  </g>
}

// The lantern hangs straight down however the deck tilts.
view Lantern(roll: F64) {
  <path class="iron bracket" d="M 1298 48 h -62 q -10 0 -10 10 M 1298 84 q -8 -32 -44 -36"/>
  <g transform="translate(1226 58) {rotate(-roll * 2.0)}">
    <circle class="iron bracket" cy="9" r="8"/>
    <path class="glass" d="M -15 34 h 30 q 10 22 0 44 h -30 q -10 -22 0 -44"/>
    <path class="flame" d="M 0 48 q 10 16 0 22 q -10 -6 0 -22"/>
    <path class="brass" d="M -7 17 h 14 l 13 18 h -40 z M -19 77 h 38 l 3 9 h -44 z"/>
  </g>
}

view Rail() {
  for i in 0..9 {
    <g transform="translate({60 + 160 * i} 0)">
      <path class="wood dark" d="M -12 570 h 24 q -6 14 2 34 v 130 h -28 v -130 q 8 -20 2 -34"/>
    </g>
  }

  for x in [250, 330, 1070, 1150] {
    <path
      class="wood pale"
      transform="translate({x} 550)"
      d="M -5 0 q 2 -12 -3 -26 a 8 9 0 1 1 16 0 q -5 14 -3 26 v 50 q -5 5 -10 0 z"
    />
  }

  <rect class="wood" x="-120" y="548" width="1640" height="30"/>
  <rect class="shine" x="-120" y="548" width="1640" height="5"/>
  <rect class="shade" x="-120" y="570" width="1640" height="8"/>
  <rect class="wood dark" x="-120" y="622" width="1640" height="120"/>
}

// The line runs through a block and down, so its tail grows as it's hauled in.
view Tackle(tautness: F64) {
  live tail = "M 16 0 v {70.0 + 150.0 * tautness}"

  <g transform={translate(right_eye)}>
    <path class="rope" d={@tail}/>
    <path class="twist" d={@tail}/>
    <circle class="knot" cx="16" cy={70.0 + 150.0 * tautness} r="8"/>
    <ellipse class="wood pale" cx="12" cy="2" rx="19" ry="15"/>
    <circle class="iron" cx="12" cy="2" r="4.5"/>
  </g>
}

pub view Line(rope: Rope) {
  live path = path_through(rope.points())

  <path class="rope line" d={@path}/>
  <path class="twist" d={@path}/>
}

// It slides up from below the rail, and leans in from the middle of the deck.
pub view Boathook(hook: Hook) {
  live lean = (hook.tip.x - keel.x) / 40.0 - 8.0

  if hook.presence > 0.01 {
    <g
      class="boathook"
      opacity={min(hook.presence * 3.0, 1.0)}
      transform="{translate(hook.tip)} {rotate(@lean)} translate(0 {(1.0 - hook.presence) * 320.0})"
    >
      <path class="wood pale" d="M 5 44 h 12 l 3 700 h -18 z"/>
      <path class="shade" d="M 5 44 h 4 v 700 h -7 z"/>
      <path class="brass" d="M 7 18 h 8 l 3 34 h -14 z"/>
      <path class="claw" d="M 11 20 V 0 a 10 10 0 0 0 -20 -1 M 11 20 q -14 -4 -18 -10"/>
    </g>
  }
}
