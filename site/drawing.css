/* The drawing of a wall. --unit is the size of its lettering, in the drawing's own millimeters. */
:root {
  --plaster: light-dark(#ebe4d8, #3b3631);
  --grout: light-dark(#8fa8a4, #101a19);
  --whole-tile: light-dark(#dcefeb, #2b4a47);
  --cut-tile: light-dark(#b7dcd5, #3b6862);
  --sliver: light-dark(#f6a9a0, #a8392f);
  --opening: light-dark(#f7f4ee, #22262b);
  --flag: light-dark(#c8281b, #ff8f84);
}

.board { grid-area: drawing; display: grid; grid-template-columns: minmax(0, 1fr); margin: 0; overflow: hidden; border: 1px solid var(--border); border-radius: var(--radius); background: var(--card) }

/* The margin below is for the zoom buttons, so that they never cover a measurement. */
.drawing { --lettering: var(--unit); display: block; width: min(100%, max(20rem, 100dvh - 16.75rem) * var(--shape)); margin: 0 auto 2.5rem; user-select: none }
.drawing text { font-size: var(--lettering); font-variant-numeric: tabular-nums; text-anchor: middle; dominant-baseline: central; fill: var(--foreground) }
:is(.drawing, .thumbnail) * { vector-effect: non-scaling-stroke }
.thumbnail { display: block; width: 100%; height: 13rem }
.thumbnail.blank { display: grid; place-items: center; border: 1px dashed var(--border); border-radius: var(--radius); background: var(--muted) }
.example .thumbnail { height: auto }
@media screen and (max-width: 40rem) {
  .drawing { --lettering: calc(var(--unit) * 1.7) }
}

.plaster { fill: var(--plaster) }
.grout { fill: var(--grout) }
.tiles { fill: var(--whole-tile); stroke: var(--grout); stroke-width: .4px }
.tiles.cut { fill: var(--cut-tile); fill-rule: evenodd }
.tiles.thin { fill: var(--sliver); stroke: var(--flag); stroke-width: 1.2px }
.chain path { fill: none; stroke: var(--muted-foreground); stroke-width: 1px }

.legend { display: flex; flex-wrap: wrap; gap: .25rem 1rem; align-items: center; min-height: 2.75rem; margin: 0; padding: .5rem 1rem; border-top: 1px solid var(--border); font-size: .85rem; color: var(--muted-foreground) }
.key::before { content: ""; display: inline-block; width: .8rem; height: .8rem; margin-inline-end: .4rem; vertical-align: -.1rem; border: 1px solid var(--grout); border-radius: 2px }
.key.whole::before, .term.whole { background: var(--whole-tile) }
.key.cut::before, .term.cut { background: var(--cut-tile) }
.term:is(.window, .door) { background: var(--opening); box-shadow: inset 0 0 0 1px var(--border) }
.key.thin::before { border-color: var(--flag); background: var(--sliver) }


.pipe { color: light-dark(#1d62c4, #7db1ff) }
.pipe.hot { color: light-dark(#d9600b, #ffa25e) }
.pipe.shower { color: light-dark(#0789a8, #62d3ee) }
.pipe.heating { color: light-dark(#8443c9, #c9a0f7) }
.pipe.waste { color: light-dark(#4b5260, #c3c9d4) }
.pipe .ring { fill: currentColor; fill-opacity: .14; stroke: currentColor; stroke-width: 1px }
.pipe .bore { fill: currentColor }

.fitting { color: light-dark(#8a5a1e, #e0b070) }
.fitting rect { fill: light-dark(#e9c48e, #8a6634); fill-opacity: .62; stroke: currentColor; stroke-width: 1.5px }
.fitting.mirror rect { fill: light-dark(#fff, #a9c4d6); fill-opacity: .5 }
.fitting .screw { fill: currentColor }

.opening rect { fill: var(--opening); stroke: var(--muted-foreground); stroke-width: 1.5px }
.thumbnail text { display: none }

.names path { stroke: var(--foreground); stroke-width: .75px }
.drawing .names text { font-size: min(var(--lettering), var(--unit) * 1.3); paint-order: stroke; stroke: var(--card); stroke-width: 3px; stroke-linejoin: round }

.names, .pin, .alarm { pointer-events: none }
.pin path, .alarm { fill: none; stroke: var(--flag); stroke-width: 2px }
.pin .head { r: calc(var(--lettering) * .8); fill: var(--flag) }
.drawing .pin text { font-weight: 700; fill: var(--card) }

.movable { cursor: grab; touch-action: none }
.movable:active { cursor: grabbing }
:is(.picked, .movable:hover) :is(.fitting rect, .opening rect, .pipe .ring) { stroke-width: 3px }
.start-mark { pointer-events: none }
.start-mark path { fill: none; stroke: var(--primary-text); stroke-width: 3px }
.start-mark circle { fill: var(--primary-text) }
