@import "stet/look";

@palette { color: #0b7c86; gray: cool }

:root {
  --font-size: 15px;
  --font-heading: "Iowan Old Style", Charter, "Bitstream Charter", Georgia, serif;

  /* The kinds of water differ in lightness as well as hue, so that they don't depend on colour vision. */
  --comfortable: #62d2c8;
  --warm: #f5a24b;
  --low: #3b3a82;
  --both: #93304f;
  --blank: light-dark(#dde2e6, #48525a);
  --stripe: light-dark(#5d6b76a0, #c3ced690);
  --crowded: light-dark(#d12f45, #f0596c);
  --trial: light-dark(#1450c4, #8ab8ff);
  --veil: color-mix(in srgb, var(--card) 52%, transparent);
  --hatching: repeating-linear-gradient(135deg, var(--stripe) 0 1px, var(--blank) 1px 5px);
}

.app { max-width: 1560px; margin-inline: auto; padding: 0 clamp(12px, 2vw, 28px) 48px }

.top { display: flex; flex-wrap: wrap; align-items: center; gap: 8px 16px; padding-block: 12px }
.top h1 { display: flex; align-items: center; gap: 10px; margin-inline-end: auto; font-size: 1.3rem }
.top h1 svg { color: var(--primary-text) }

.provenance { display: grid; margin: 0; font-size: .85rem; line-height: 1.3; text-align: end; overflow-wrap: anywhere }
.provenance span { color: var(--muted-foreground) }
.busy { position: fixed; top: 12px; left: 50%; z-index: 2; margin: 0; padding: 6px 16px; border-radius: 16px; background: var(--foreground); color: var(--background); translate: -50% 0 }
.notice { display: flex; align-items: center; justify-content: space-between; margin-block: 0 12px; overflow-wrap: anywhere }

main { display: grid; grid-template-columns: 232px minmax(0, 1fr); gap: 12px 24px; align-items: start }
main > * { grid-column: 2 }
main h2 { margin: 0; font-family: var(--font-heading); font-size: 1.2rem }

.headline { grid-column: 1 / -1; padding-block: 4px }
.headline h2 { font-size: clamp(1.4rem, 2.5vw, 2.1rem); line-height: 1.2; font-weight: 600 }
.headline em { color: var(--crowded); font-style: normal }
.headline p { margin: 4px 0 0; color: var(--muted-foreground) }

.panel { padding: 14px 16px; border: 1px solid var(--border); border-radius: 12px; background: var(--card) }

/* The settings */

.settings { grid-column: 1; grid-row: 2 / span 2; display: grid; gap: 20px }
.settings section { display: grid; gap: 8px; align-content: start }
.settings h2 { padding-bottom: 4px; border-bottom: 1px solid var(--border); font-size: 1.05rem }
.settings label > .input { grid-area: 1 / 2 }
.settings label { display: grid; grid-template-columns: 1fr 124px; align-items: center; gap: 8px; font-size: .88rem; font-weight: 400; line-height: 1.2 }
.settings label.tick { grid-template-columns: auto 1fr; padding-block: 6px 2px }
.settings .input input { width: 100%; min-width: 0; text-align: end; font-variant-numeric: tabular-nums }
.settings .unit { flex: none; color: var(--muted-foreground); font-size: .8rem }
.settings .input:has([aria-invalid=true]) { border-color: var(--crowded) }
.settings [type=range] { width: 100%; margin: 0 }
.settings p { margin: 0; font-size: .82rem }

/* The stock records. The dialog hangs from the top, so that its form holds still as the list grows. */

.records { width: min(42rem, 100vw - 1rem); max-width: none; margin-top: min(6vh, 1rem + 2vw) }
.records h2 { margin: 0; font-size: 1.25rem; outline: none }
.records h3 { font-size: 1rem }
.records p { font-size: .88rem }
.records td { white-space: nowrap }
.records form { display: grid; gap: 8px; align-items: end; max-width: none; outline: none }
.records form > :is(h3, p) { grid-column: 1 / -1; margin: 0 }
#paste-form { grid-template-columns: minmax(0, 1fr) }
#paste-form textarea { max-height: 10em }
#record-form { grid-template-columns: minmax(0, 5fr) repeat(2, minmax(0, 4fr)) auto }
#record-form input { width: 100%; min-width: 0 }

/* The key */

.legend { display: flex; flex-wrap: wrap; gap: 0 14px; margin: 0; padding: 0; list-style: none; font-size: .85rem }
.legend li { display: flex; align-items: center; gap: 6px; margin: 0 }
.swatch { display: inline-block; flex: none; width: 12px; height: 12px; border-radius: 3px }
.comfortable, .roomy { background: var(--comfortable) }
.warm { background: var(--warm) }
.low { background: var(--low); box-shadow: inset 0 0 0 1px #fff3 }
.both { background: var(--both) }
.crowded { background: var(--crowded) }
.undecided { background: var(--hatching) }

/* The charts */

.season { display: grid; grid-template-columns: minmax(0, 1fr) 268px; gap: 20px; padding-top: 6px }
.toolbar { display: flex; align-items: center; justify-content: space-between; gap: 8px }
.toolbar > :last-child { position: static; display: flex; flex: none; flex-direction: row }

/* These two have one height, so that the chart and the pen line up by depth. */
.toolbar, .hour > header { min-height: 42px }
.charts { position: relative; margin-top: 8px; padding-inline-start: 44px }
.plots { position: relative; user-select: none; touch-action: pan-y; cursor: crosshair }
.plot { position: relative }
.plot > svg { display: block; width: 100%; height: 100%; will-change: transform }
.water { background: var(--comfortable) }
.coat-warm { fill: var(--warm) }
.coat-low { fill: var(--low) }
.coat-both { fill: var(--both) }
.coat-blank { fill: var(--blank) }
.coat-hatch { fill: url(#water-hatch) }
.stripe { stroke: var(--stripe); stroke-width: 1 }
.outside { position: absolute; inset-inline: 0; bottom: 0; border-top: 2px solid var(--foreground); background: var(--veil) }

.strip { height: 12px; margin-top: 4px }
path.roomy { fill: var(--comfortable) }
path.crowded { fill: var(--crowded) }

.verdicts { position: relative }
.verdicts > span { position: absolute; right: calc(100% + 4px); color: var(--muted-foreground); font-size: .7rem; line-height: 12px; white-space: nowrap }

.caption strong { margin-inline-end: auto }
.caption { display: flex; flex-wrap: wrap; gap: 0 12px; margin: 6px 0 2px; font-size: .8rem; font-weight: 600 }
.limit-key, .deeper-key { color: var(--muted-foreground); font-weight: 400 }
.limit-key::before, .deeper-key::before { content: ""; display: inline-block; width: 18px; margin-inline-end: 6px; border-top: 1px dashed; vertical-align: middle }
.caption .deeper-key::before { border-top: 2px solid var(--trial) }
.curves .deeper { fill: none; stroke: var(--trial); stroke-width: 1; vector-effect: non-scaling-stroke }
.curves { border-bottom: 1px solid var(--input) }
.limit { fill: none; stroke: var(--foreground); stroke-dasharray: 4 3; opacity: .8; vector-effect: non-scaling-stroke }
.scale span { position: absolute; right: calc(100% + 6px); color: var(--muted-foreground); font-size: .75rem; line-height: 1; translate: 0 50%; pointer-events: none }
#volume .known { fill: var(--comfortable) }
#volume .doubt { fill: url(#volume-hatch) }
#crowding .known { fill: url(#over-limit) }
#crowding .doubt { fill: url(#crowding-hatch) }
.over { stop-color: var(--crowded) }
.under { stop-color: light-dark(#b4c4cf, #46596a) }

.marks { position: absolute; inset: 0; overflow: hidden; pointer-events: none }
.marks div { position: absolute; inset-block: 0 }
.marks .selected { background: light-dark(#0b2a3a1c, #ffffff24); box-shadow: 0 0 0 1px var(--primary-text) }
.marks .cursor { background: color-mix(in srgb, var(--foreground) 14%, transparent); border-left: 1px solid var(--foreground) }
.help { margin: 8px 0 0; color: var(--muted-foreground); font-size: .8rem }

.overview { margin-top: 12px }
.minimap { position: relative; margin-inline: 16px; cursor: grab; touch-action: none }
.minimap .strip { height: 14px; margin: 0 }
.frame { position: absolute; inset-block: -2px; min-width: 4px; border: 2px solid var(--foreground); border-radius: 3px }

.axis, .time-axis { color: var(--muted-foreground); font-size: .75rem; font-variant-numeric: tabular-nums; white-space: nowrap }
.axis { position: absolute; top: 0; left: 0; width: 38px }
.axis span { position: absolute; right: 0; translate: 0 -50% }
.time-axis { position: relative; height: 24px; overflow: hidden }
.time-axis span { position: absolute; padding: 4px 0 0 4px; line-height: 1.2; border-left: 1px solid var(--input) }

/* One hour */

.hour header { display: flex; align-items: center; justify-content: space-between }
.hour header h2 { font-variant-numeric: tabular-nums }
.pen { display: block; overflow: visible }
.pen .sea { fill: var(--comfortable) }
.pen .coat-hatch { fill: url(#pen-hatch) }
.pen .veil { fill: var(--veil); fill-rule: evenodd }
.pen .net { fill: none; stroke: var(--foreground); stroke-width: 1.5; stroke-linejoin: round }
.pen .collar { stroke: var(--foreground); stroke-width: 5; stroke-linecap: round }
.pen .string { stroke: var(--input) }
.pen .sensor { fill: var(--foreground) }
.pen text { fill: var(--muted-foreground); font-size: 11px; font-variant-numeric: tabular-nums; text-anchor: end; dominant-baseline: central }
.pen .too-warm { fill: light-dark(#a84f00, var(--warm)); font-weight: 700 }
.pen .too-low { fill: light-dark(var(--low), #aeadf7); font-weight: 700 }
.pen .dead { font-style: italic }
.fish { fill: #0c2f3d; stroke: #e9fffc; stroke-width: .5 }
.fish.faint { opacity: .45 }
.verdict { display: flex; align-items: center; gap: 8px; margin: 14px 0 4px; font-size: 1.15rem; font-weight: 600 }
.hour dl { display: grid; grid-template-columns: auto 1fr; gap: 0; margin: 0; font-size: .88rem }
.hour dl > * { margin: 0; padding-block: 6px; border-top: 1px solid var(--border) }
.hour dt { color: var(--muted-foreground); font-weight: 400 }
.hour dd { padding-inline-start: 8px; font-variant-numeric: tabular-nums; text-align: end }

@media (prefers-reduced-motion: no-preference) {
  .fish { transition: translate .25s ease-out }
}

/* The deeper net */

.grip { position: absolute; z-index: 1; display: flex; align-items: center; gap: 4px; height: 28px; border-radius: 14px; background: var(--foreground); color: var(--background); font-size: .8rem; font-weight: 600; white-space: nowrap; cursor: ns-resize; touch-action: none; user-select: none }
.grip:hover, .grip:active { background: var(--trial) }
#chart-grip { left: 8px; padding-inline: 8px 12px; translate: 0 -50% }
#pen-grip { left: 74px; justify-content: center; width: 28px; gap: 0; translate: 0 -4px }
.pen-frame { position: relative; margin-top: 8px }
.as-built { position: absolute; inset-inline: 0; border-top: 1px dashed #fff }
.pen .old-net { fill: none; stroke: #fff; stroke-dasharray: 3 3 }
.trial { margin-top: 14px }
.trial h3 { margin: 0; font-family: var(--font-heading); font-size: 1.05rem }
.trial input { width: 100%; margin: 0 }
.trial p { min-height: 3em; margin: 0; font-size: .85rem }
.trial button { font-size: .85rem }
.verdict small { color: var(--trial); font-size: .85rem; font-weight: 400 }
span.deeper { color: var(--trial); font-size: .85em; line-height: 1 }

/* The count of hours */

.selection { display: grid; grid-template-columns: minmax(330px, 1fr) minmax(0, 540px); gap: 6px 16px; padding: 8px 16px 0; overflow: hidden; scroll-margin-top: 12px }
.selection header { display: flex; flex-wrap: wrap; align-items: baseline; gap: 0 14px; font-size: .85rem }
.selection header p { width: 100%; margin: 0; overflow: hidden; color: var(--muted-foreground); text-overflow: ellipsis; white-space: nowrap }
.selection dl { display: grid; grid-template-columns: repeat(3, 1fr); gap: 0 8px; margin: 0 }
.selection dt { display: flex; align-items: center; gap: 6px; width: fit-content; margin: 0; color: var(--muted-foreground); font-size: .85rem; font-weight: 400; cursor: help }
.selection dd { margin: 0; font-size: 1.2rem; font-weight: 600; font-variant-numeric: tabular-nums; line-height: 1.3; white-space: nowrap }
#no-fish { grid-column: -2; margin: -4px 0 0; color: var(--muted-foreground); font-size: .8rem }
.bar { grid-column: 1 / -1; display: flex; height: 6px; margin-inline: -16px }

/* The squeezes */

.squeezes { grid-column: 1 / -1; min-width: 0; margin-top: 12px; container: squeezes / inline-size }
.squeezes :is(th, td):nth-child(2) { text-align: start }
.squeezes th:nth-child(2) button { flex-direction: row }
.squeezes .row-link { white-space: nowrap }
.squeezes > header { display: flex; flex-wrap: wrap; align-items: baseline; gap: 0 12px; margin-bottom: 10px }
.squeezes > header p { margin: 0; color: var(--muted-foreground); font-size: .85rem }
.length { display: inline-block; min-width: 9em }
.length i { display: block; min-width: 2px; height: 4px; margin-inline-start: auto; border-radius: 2px }
.squeezes .deeper { display: block; color: var(--trial) }
.cause { display: inline-flex; align-items: center; gap: 6px }
.cause-warmth { background: var(--warm) }
.cause-oxygen { background: var(--low) }
.cause-both { background: linear-gradient(var(--warm) 50%, var(--low) 50%) }
.cause-overstocking { background: var(--crowded) }
.tonnes { white-space: nowrap }
.card-label { display: none }
.squeezes td:last-child { white-space: normal }

/* At this width the data table turns its rows into cards, and hides the headings. */
@container squeezes (max-width: 48rem) {
  .card-line { display: grid; grid-template-columns: 9.5em minmax(0, 1fr); gap: 8px; align-items: baseline }
  .squeezes td::before { visibility: hidden } /* Its own label would peep out at the left. */
  .card-label { display: block; color: var(--muted-foreground); font-weight: 400 }
}

/* The guide */

.guide { width: min(42rem, 100vw - 2rem); max-width: none }
.guide h2 { font-family: var(--font-heading); font-size: 1.25rem; outline: none }
.guide ul { display: grid; gap: 4px; margin: 0 0 16px; padding-inline-start: 1.2em; list-style: disc }
.guide pre { flex: none }

@media (max-width: 1500px) {
  .squeezes table { font-size: .88rem }
  .squeezes :is(th, td) { padding-inline: 6px }
  .squeezes :is(th, td, th *) { white-space: normal }
  .length { min-width: 6em }
  .squeezes td small { display: block }
}

/* Beside the pen, three lines of the key have to fit in the toolbar's height. */
@media (min-width: 821px) {
  .legend { min-height: 42px; align-content: space-evenly; line-height: 14px }
}

@media (min-width: 900px) {
  .squeezes :is(th, td):is(:nth-child(5), :nth-child(7)) { padding-inline-start: 28px }
}

@media (max-width: 1140px) {
  main { grid-template-columns: minmax(0, 1fr) }
  main > * { grid-column: 1 }
  .settings { grid-row: auto; margin-top: 12px; grid-template-columns: repeat(auto-fit, minmax(220px, 1fr)) }
}

@media (max-width: 900px) {
  .squeezes .row-link { white-space: normal }
}

@media (max-width: 820px) {
  .season { grid-template-columns: minmax(0, 1fr) }
  .hour { width: min(100%, 268px); margin-inline: auto }
  .charts { padding-inline-start: 36px }
  .axis { width: 32px }
  .panel { padding-inline: 10px }
  .bar { margin-inline: -10px }
  .selection { grid-template-columns: minmax(0, 1fr) }
  .provenance { order: 1; width: 100%; text-align: start }
}

@media (max-width: 600px) {
  .time-axis span:nth-child(even), .headline p { display: none }
  .selection header { column-gap: 10px }
  .selection h2 { font-size: 1.05rem }
  .selection dd { font-size: .95rem }
  .length i { margin-inline-start: 0 }
  .records { padding-inline: 12px }
  .records :is(th, td) { padding-inline: 3px; font-size: .85rem }
  #record-form { grid-template-columns: repeat(2, minmax(0, 1fr)) }
  #record-form button { padding-inline: 8px }
}
