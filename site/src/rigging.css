path { stroke-linecap: round; stroke-linejoin: round }

.wood { fill: #8a5535 }
.wood.dark { fill: #5a3624 }
.wood.pale { fill: #c08d58 }
.shade { fill: #2a140c40 }
.shine { fill: #ffd9a066 }
.grain { fill: none; stroke: #2a140c30; stroke-width: 2 }

.iron { fill: #2e333b }
.iron.ring, .iron.bracket { fill: none; stroke: #2e333b; stroke-width: 5 }
.rivets { stroke: #69717c; stroke-width: 7 }
.brass { fill: #b9893a }
.glass { fill: #ffe9b0b0 }
.flame { fill: #ff9d2e }

.rope { fill: none; stroke: #8d6b40; stroke-width: 8 }
.twist { fill: none; stroke: #e6cc98; stroke-width: 5; stroke-dasharray: 7 3; stroke-linecap: butt }
.lashing { stroke: #d5b981; stroke-width: 7 }
.knot { fill: #e6cc98; stroke: #8d6b40; stroke-width: 2 }
.boathook { pointer-events: none }
.claw { fill: none; stroke: #b9893a; stroke-width: 5 }
