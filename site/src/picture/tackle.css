.wire { stroke: #aebcc6; stroke-width: 2.5 }
.link { fill: none; stroke: #e4ebef; stroke-width: 3.5 }
.horn { fill: none; stroke: #e5564a; stroke-width: 7; stroke-linecap: round }
.block { fill: var(--safety-yellow); stroke: #6b4c00; stroke-width: 1.5 }
.stripes { stroke: #111b24; stroke-width: 3.5 }
.pin { fill: #111b24 }

.sling path { fill: none; stroke: var(--sling); stroke-width: 4.5; stroke-linecap: round }
.sling.slack path { stroke-width: 3; stroke-dasharray: 7 8 }
.shackle { fill: #111b24; stroke: var(--sling); stroke-width: 2.5 }

text { text-anchor: middle }
.tag rect { fill: #0d1a26; stroke: var(--sling); stroke-width: 1.5 }
.angle { fill: var(--sling); font-size: 14px }
.pull { fill: white; font-size: 18px; font-weight: 700 }

.hint path { fill: white }
.hint text { fill: var(--night); font-size: 17px; font-weight: 600 }

@media (max-width: 32rem) {
  .angle { font-size: 17px }
  .pull { font-size: 21px; translate: 0 2px }
}
