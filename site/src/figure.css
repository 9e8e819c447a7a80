.warbler {
  --black: #20222a;
  --white: #fbf8f0;
  --yellow: #ffd529;
  --olive: #7d8438;
  stroke-linecap: round;
  stroke-linejoin: round;
}

/* A marking is left out unless its species gives it a color. */
.belly { fill: var(--belly) }
.breast { fill: var(--breast, none) }
.underside { fill: #3a2a2020 }
.side { fill: var(--side, none) }
.streaks { fill: none; stroke: var(--streaks, none); stroke-width: 2 }
.back { fill: var(--back) }
.wing, .feathers { fill: var(--wing) }
.quills { fill: none; stroke: var(--quills, #ffffff38); stroke-width: 1 }
.bars { fill: none; stroke: var(--bars, none); stroke-width: 2.4 }
.patch { fill: var(--patch, none) }
.flash { fill: var(--flash, none) }
.far-side .wing { fill: color-mix(in oklab, var(--wing), #000 25%) }
.nape { stroke: var(--nape, var(--back)) }
.gorget { stroke: var(--throat) }
.face { fill: var(--face) }
.throat { fill: var(--throat) }
.crown { fill: var(--crown, none) }
.crest { fill: none; stroke: var(--crest, none); stroke-width: 3 }
.mask { fill: var(--mask, none) }
.cheek { fill: var(--cheek, none) }
.brow { fill: none; stroke: var(--brow, none); stroke-width: 2 }
.eye { fill: #0b0b0e; stroke: var(--eye-ring, #ffffff40); stroke-width: 1.1 }
.glint { fill: #fff }
.beak { fill: var(--beak, #33302f) }
.leg { fill: none; stroke: var(--legs, #4a3a33); stroke-width: 2.2 }

.mealworm { fill: none }
.skin { stroke: #4a2a10; stroke-width: 6.4 }
.flesh { stroke: #e9b062; stroke-width: 4.4 }
.rings { stroke: #96591f; stroke-width: 4.4; stroke-dasharray: 1 3; stroke-linecap: butt }

/* A tired bird that's at ease lets its eyes droop. */
.lid { fill: var(--mask, var(--cheek, var(--face))); opacity: 0; transition: opacity 0.1s }
.lid.drowsy { opacity: 1; transition: opacity 1.2s }

/* A spent bird is fluffed up, with its eyes shut, and a rested one is sleek and wide-eyed. */
.plumage, .gaze { transition: transform 1.2s }
.fluff, .shut-eye { opacity: 0; pointer-events: none; transition: opacity 1.2s }
.tuft { fill: var(--crown, var(--face)) }
.shut-eye circle { fill: var(--mask, var(--cheek, var(--face))) }
.shut-eye path { fill: none; stroke: var(--lashes, #0b0b0e); stroke-width: 1.4 }
.spent .plumage { transform: scale(1.16, 1.06) }
.spent .fluff, .spent:not(.flying) .shut-eye { opacity: 1; pointer-events: auto }
.rested .plumage { transform: rotate(25deg) scale(0.8, 1.02) rotate(-25deg) }
.rested .gaze { transform: translate(5px, -2px) scale(1.3) translate(-5px, 2px) }

.kind-redstart, .kind-magnolia, .kind-yellowthroat, .kind-blackburnian, .kind-blue, .kind-black_and_white {
  --lashes: #c9ccd4;
}

.kind-redstart {
  --face: var(--black); --throat: var(--black); --breast: var(--black); --back: var(--black);
  --belly: var(--white); --wing: #2c2d36; --side: #ff7a1f; --patch: #ff7a1f; --flash: #ff7a1f;
}
.kind-parula {
  --face: #5f82b0; --nape: #5f82b0; --back: #8a9a4a; --wing: #4d6c98; --bars: var(--white);
  --throat: var(--yellow); --breast: #f7b52c; --belly: var(--white); --eye-ring: var(--white);
}
.kind-magnolia {
  --face: #8793a3; --mask: var(--black); --brow: var(--white); --back: #2c2e36; --wing: #535c6a;
  --throat: var(--yellow); --belly: var(--yellow); --streaks: var(--black);
  --patch: var(--white); --flash: var(--white);
}
.kind-yellowthroat {
  --face: #86813f; --mask: var(--black); --brow: #e8ecee; --back: #86813f; --wing: #6c6733;
  --throat: var(--yellow); --breast: var(--yellow); --belly: #e6d9a0; --legs: #b98468;
}
.kind-yellow {
  --face: #ffd91f; --throat: #ffd91f; --belly: #ffd91f; --back: #d3bf28; --wing: #aa9c2a;
  --streaks: #c4561e; --quills: #ffe866; --flash: #ffe866; --legs: #a87848;
}
.kind-blackburnian {
  --face: #ff9a1f; --crown: var(--black); --crest: #ff9a1f; --cheek: var(--black);
  --throat: #ff7b14; --breast: #ffb347; --belly: #fdf0d2; --streaks: var(--black);
  --back: var(--black); --wing: #2c2d36; --patch: var(--white); --flash: var(--white);
}
.kind-hooded {
  --face: var(--black); --mask: var(--yellow); --throat: var(--black); --belly: var(--yellow);
  --back: var(--olive); --wing: #676e2d; --flash: var(--white); --legs: #b98468;
}
.kind-blue {
  --face: #3c62a3; --mask: var(--black); --throat: var(--black); --side: var(--black);
  --belly: var(--white); --back: #3c62a3; --wing: #2f4f88; --patch: var(--white);
}
.kind-black_and_white {
  --face: var(--white); --crown: var(--black); --crest: var(--white); --cheek: var(--black);
  --throat: var(--white); --belly: var(--white); --streaks: var(--black); --back: #3b3d45;
  --wing: var(--black); --bars: var(--white); --quills: var(--white); --eye-ring: var(--white);
}
.kind-prothonotary {
  --face: #ffbe12; --nape: #ffbe12; --throat: #ffbe12; --breast: #ffc61f; --belly: #ffd84d;
  --back: #a5a232; --wing: #6a8098; --flash: var(--white);
}
.kind-ovenbird {
  --face: #9a8b55; --crown: #4a3b25; --crest: #e8822a; --eye-ring: var(--white);
  --throat: var(--white); --belly: var(--white); --streaks: #3a2f22; --back: #8b7d48;
  --wing: #756838; --legs: #d9998a; --beak: #8a6a55;
}
.kind-blackpoll {
  --face: var(--white); --crown: var(--black); --throat: var(--white); --belly: var(--white);
  --streaks: var(--black); --back: #83877f; --wing: #565b55; --bars: var(--white); --legs: #e09a2b;
}
