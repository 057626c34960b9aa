.vinyl { fill: var(--vinyl); stroke: var(--song); stroke-width: 1.2 }
.groove { fill: none; stroke: #ffffff1c; stroke-width: 0.7 }
.shine { fill: none; stroke: #ffffff70; stroke-width: 1.3; stroke-linecap: round }
.color { fill: var(--song) }
.design { fill: color-mix(in oklab, var(--song) 35%, #40104a) }
.sticker { fill: var(--cream) }

text { fill: var(--ink); font: 800 14px var(--font-sans); text-anchor: middle }
text.small { font-size: 12px }
