.wave { fill: none; stroke: #9cc0d4; stroke-width: 1.2; opacity: 0.18 }
.cloud { stroke: #c9dbe8; stroke-width: 14; stroke-linecap: round; opacity: 0.06 }
.distant { fill: none; stroke: #3b566b; stroke-width: 2; stroke-linecap: round }
.distant .solid { fill: #3b566b }
.distant .flare { fill: #ffb457; stroke: none }

#stanchions rect { fill: #0c1a26 }
.handrail { opacity: 0.45 }
.handrail path { stroke: #0c1a26; stroke-width: 4 }
.plating { fill: #1b2630 }
.edge { stroke: #55656f; stroke-width: 3 }

.ruler path { stroke: #91a3ae; stroke-width: 2 }
.ruler text { fill: #a9b9c3; font-size: 14px; text-anchor: middle }

.headroom path { stroke: #ffd9e6; stroke-width: 2; stroke-dasharray: 14 8 }
.headroom text { fill: #ffd9e6; font-size: 16px; font-weight: 600 }

@media (max-width: 32rem) {
  .headroom text { font-size: 18px; font-weight: 400 }
}
