// The drawing of a warbler. Every bird has every marking, and figure.css colors the ones that its
// species shows.
import ./motion { Vector }
import ./pose { Pose }
import ./svg { pair, path_through, rotate, translate }

const leg_bone = 15.0

pub view Figure(pose: Pose) {
  <g
    class="warbler kind-{pose.warbler.name} {pose.condition.name}"
    class.flying={pose.wingbeat is not none}
  >
    for i, foot in pose.feet key i { <path class="leg" d={leg(pose, foot)}/> }
    <g class="body" transform="{placed(pose, pose.body)} {rotate(pose.pitch)}">
      if pose.wingbeat is some(beat) {
        <g class="far-side"><SpreadWing beat={beat} sweep={-14.0}/></g>
      }
      <Tail angle={pose.tail}/>
      <g class="plumage"><Fluff/><Body/></g>
    </g>
    <path class="neck nape" stroke-width={21.0 * pose.size} d={neck(pose, -3.5)}/>
    <path class="neck gorget" stroke-width={17.0 * pose.size} d={neck(pose, 3.5)}/>
    <g transform="{placed(pose, pose.body)} {rotate(pose.pitch)}">
      if pose.wingbeat is some(beat) {
        <SpreadWing beat={beat} sweep={8.0}/>
      } else {
        <FoldedWing lift={pose.wing_lift}/>
      }
    </g>
    <g class="head" transform={placed(pose, pose.head)}>
      if pose.mealworm > 0.0 { <Mealworm share={pose.mealworm}/> }
      <Head is_drowsy={pose.is_drowsy}/>
    </g>
  </g>
}

fn placed(pose: Pose, at: Vector) -> Text {
  "{translate(at)} scale({(pose.facing * pose.size).to_fixed(3)} {pose.size.to_fixed(3)})"
}

// A leg is two bones. The closer the foot is to the hip, the farther back the joint sticks out.
fn leg(pose: Pose, foot: Vector) -> Text {
  hip = pose.on_body(Vector { y: 14.0 }) + Vector { x: (foot.x - pose.body.x) * 0.4 }
  half = (foot - hip).length() / 2.0 / pose.size
  bend = max(leg_bone * leg_bone - half * half, 0.0).sqrt()
  joint = hip.toward(foot, 0.5) + pose.scaled(Vector { x: -bend })
  ankle = foot + Vector { y: -4.0 }
  "{path_through([hip, joint, ankle])} q 4 2 2.5 7 M {pair(ankle)} q -4 2 -2.5 7"
}

// The neck is two thick strokes from the shoulders to the head, one behind the other.
fn neck(pose: Pose, forward: F64) -> Text {
  shoulder = pose.on_body(Vector { x: 7.0 + forward, y: -11.0 + forward * 0.5 })
  path_through([shoulder, pose.head + pose.scaled(Vector { x: forward - 0.5, y: 3.0 })])
}

view Tail(angle: F64) {
  <g class="tail" transform="translate(-17 15) {rotate(angle)}">
    <path class="feathers" d="M -5 -5 L -23 25 q 1 4 6 3 q 0 5 6 4 L 7 3 z"/>
    <path class="flash" d="M -3 8 L -12 23 l 3 3 L 3 8 z"/>
  </g>
}

// Loose feathers all round the body, which only a spent bird shows.
view Fluff() {
  <g class="fluff">
    <path
      class="belly"
      d="M 20 -15 l 7 4 l -3 2 l 5 6 l -4 1 l 3 8 l -5 -1 l 1 9 l -5 -3 l -2 9 l -4 -4 l -4 8 l -3 -5 l -6 6 l -2 -5 l -7 4 L -12 20 z"
    />
    <path
      class="back"
      d="M 0 -24 l -10 -3 l 1 4 l -9 1 l 2 4 l -8 4 l 3 2 l -6 7 l 4 1 l -5 8 l 4 0 l -4 9 L -20 14 z"
    />
  </g>
}

view Body() {
  <path
    class="belly"
    d="M 2 -25 C 17 -25 25 -12 24 1 C 23 16 11 25 -3 24 C -10 24 -16 26 -22 28 C -28 14 -20 -22 2 -25 z"
  />
  <path class="breast" d="M 2 -25 C 17 -25 25 -12 24 1 C 23.6 6 22 10 20 13 Q 8 12 -4 -2 z"/>
  <path
    class="underside"
    d="M 22 9 C 18 19 8 25 -3 24 C -10 24 -16 26 -22 28 l -1 -7 Q 8 23 22 9 z"
  />
  <path class="side" d="M 8 -7 q 9 3 6 13 q -5 9 -16 12 z"/>
  <path
    class="streaks"
    d="M 12 0 l -2 6 m 8 -5 l -1.5 6 M 8 10 l -4 5 m 10 -4 l -3.5 5 M 1 18 l -5 2"
  />
  <path class="back" d="M 2 -25 C -20 -22 -27 10 -24 22 L -12 14 L 6 -12 z"/>
}

view FoldedWing(lift: F64) {
  <g transform="translate(1 -11) {rotate(lift)}">
    <path class="wing" d="M -3 -4 C 9 -3 9 11 1 20 C -6 28 -18 34 -29 37 C -24 22 -19 -3 -3 -4 z"/>
    <path class="quills" d="M -3 18 Q -12 28 -25 34 M -9 16 Q -15 25 -23 30"/>
    <path class="bars" d="M -12 4 q 6 5 15 3 M -15 10 q 6 5 15 4"/>
    <path class="patch" d="M -14 11 q 6 5 15 4 l -4 6 q -8 1 -14 -3 z"/>
  </g>
}

// The wing is hinged along the bird's back, and is foreshortened as it beats past level.
view SpreadWing(beat: F64, sweep: F64) {
  <g transform="translate(-4 -5) rotate(-48) scale(1 {beat.to_fixed(2)}) skewX({sweep})">
    <path
      class="wing"
      d="M 12 2 C 20 -16 14 -40 -8 -62 q -5 3 -4 10 q -6 2 -4 10 q -6 3 -3 10 q -6 4 -2 11 q -4 6 0 11 q -1 8 6 12 z"
    />
    <path
      class="quills"
      d="M 6 -26 L -9 -50 M 3 -21 L -13 -40 M 0 -16 L -16 -30 M -2 -11 L -17 -20"
    />
    <path class="bars" d="M 11 -24 Q -1 -18 -9 -5 M 11 -15 Q 3 -11 -2 -2"/>
    <path class="patch" d="M 9 -29 Q -3 -23 -13 -9 l 6 4 Q 1 -16 11 -20 z"/>
  </g>
}

// It hangs in a curve from the beak. It's drawn from its loose end, so its rings move up as it
// goes.
view Mealworm(share: F64) {
  live path = path_through(List.filled_by(7, i => along_mealworm(share * F64(6 - i) / 6.0)))

  <g class="mealworm">
    <path class="skin" d={@path}/>
    <path class="flesh" d={@path}/>
    <path class="rings" d={@path}/>
  </g>
}

fn along_mealworm(share: F64) -> Vector {
  Vector { x: 7.0, y: 16.0 } + Vector { x: 21.0 }.rotated(85.0 * share - 42.0)
}

view Head(is_drowsy: Bool) {
  <path class="beak" d="M 12 -3.5 L 26 0.5 L 12 3.5 z"/>
  <path
    class="fluff tuft"
    d="M 6 -13 l -4 -5 l -2 3 l -6 -3 l 0 4 l -7 -1 l 1 4 l -6 2 l 3 3 l -4 5 l 5 1 z"
  />
  <circle class="face" r="14.5"/>
  <path class="throat" d="M 14.3 2.4 Q 2 3 -5 13.6 A 14.5 14.5 0 0 0 14.3 2.4 z"/>
  <path class="crown" d="M 13.7 -4.8 A 14.6 14.6 0 0 0 -14.2 3.5 Q -7 -9 13.7 -4.8 z"/>
  <path class="crest" d="M 8 -10.5 Q -2 -16 -10 -8"/>
  <path class="mask" d="M 14.3 -2.5 L 12.6 -7.2 Q -1 -9 -7 0 Q -9 7 -3 8 Q 5 7 14.4 1.5 z"/>
  <path class="cheek" d="M 13 -1.5 Q 2 -5 -7 -1 Q -7 7 -2 7 Q 2 3 13 -1.5 z"/>
  <path class="brow" d="M 9 -7.5 Q -1 -9.5 -8 -2"/>
  <g class="gaze">
    <circle class="eye" cx="5" cy="-2" r="3"/>
    <circle class="glint" cx="6" cy="-2.6" r="0.95"/>
  </g>
  <path class="lid" class.drowsy={is_drowsy} d="M 1.3 -2 a 3.7 3.7 0 0 1 7.4 0 z"/>
  <g class="shut-eye">
    <circle cx="5" cy="-2" r="3.9"/>
    <path d="M 1.6 -2.2 q 3.4 3.4 6.8 0"/>
  </g>
}
