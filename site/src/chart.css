figure { padding: 1rem 0 0 2.5rem; break-inside: avoid }
figcaption { color: var(--muted-foreground); font-size: 0.8125rem; font-style: italic }
svg { overflow: visible }
.plot { display: block; width: 100% }

line { stroke: var(--border) }
polygon { fill: var(--kind); opacity: 0.16 }
polyline { fill: none; stroke: var(--kind); stroke-width: 2.25; stroke-linecap: round; vector-effect: non-scaling-stroke }
rect { fill: var(--kind); opacity: 0.85 }

.done polyline { stroke-dasharray: 2 5 }
.done-part rect { fill: var(--resting); opacity: 0.14 }
.done-part text { fill: currentColor; font-weight: 700 }
.sticks-out { text-anchor: start }

@media screen {
  .attended polygon { opacity: 0.4 }
}

text { fill: var(--muted-foreground); font: 11px var(--font-sans); text-anchor: middle }
.scale { text-anchor: end }
.day { fill: currentColor; font-weight: 700 }
.band-number { fill: var(--kind); font-weight: 700 }
