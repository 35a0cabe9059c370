.equipment { stroke: #0b1722; stroke-width: 1.5; stroke-linejoin: round; --body: #8b979f }
.empty_tank { --body: #dde5ea }
.full_tank { --body: #5fb4a2 }
.motor { --body: #4a8fdc }
.pump { --body: #dd6b55 }
.cabinet { --body: #b9c2b1 }
.valve_block { --body: #a89a7c }

.body { fill: var(--body) }
.steel { fill: #71828e }
.dark { fill: #1c2b37 }
.liquid { fill: #7ee2ff; stroke: none }
.handwheel { fill: #e5564a }
.seam { fill: none; opacity: 0.35; stroke-width: 2 }
.shine { stroke: white; stroke-width: 6; stroke-linecap: round; opacity: 0.8 }

.bolts {
  fill: none;
  stroke-width: 3.5;
  stroke-linecap: round;
  stroke-dasharray: 0 9.42;
  opacity: 0.6;
}

.pipe-edge { fill: none; stroke-width: 16 }
.pipe { fill: none; stroke: #b4c3cd; stroke-width: 13 }
