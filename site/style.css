@import "stet/look";

@palette { color: #e0a63c; gray: warm }

:root {
  --font-heading: "Iowan Old Style", "Palatino Linotype", Palatino, Georgia, serif;
  --night: #0b1014;
  --panel: #171412;
  --line: #372f28;
  --brass: #f0be58;
  --ember: #ff8a4c;
  --jade: #5fd0b4;
  --notice-height: 4rem;
}

/* The frame: the stage fills the window, beside a column of everything else. */

body, .temple { background: var(--panel) }

.temple {
  display: grid;
  grid-template:
    "stage masthead" auto
    "stage brief" auto
    "stage tools" auto
    "stage messages" auto
    "stage balance" 1fr
    / minmax(0, 1fr) 23rem;
  min-height: 100dvh;
}

.masthead, .brief, .tools, .balance, .settings { padding: 0.75rem 1.25rem }

.stage {
  grid-area: stage;
  position: sticky;
  top: 0;
  height: 100dvh;
  overflow: hidden;
  container-type: inline-size;
  background: var(--night);
}

.stage canvas {
  position: absolute;
  inset: 0;
  width: 100%;
  height: calc(100% - var(--notice-height));
  touch-action: none;
}

.stage .hall { mask-image: linear-gradient(to top, transparent, #000 12%) }
.stage .aiming { cursor: pointer }

.masthead {
  grid-area: masthead;
  display: flex;
  align-items: center;
  padding-block: 0.4rem;
  border-bottom: 1px solid var(--line);
}

.masthead h1 { flex: 1; margin: 0; font-size: 1.1rem; color: var(--brass) }

/* The chamber's name and score. */

.brief { grid-area: brief; display: grid; gap: 0.25rem; padding-bottom: 0 }
.eyebrow { margin: 0; font-size: 0.72rem; letter-spacing: 0.12em; text-transform: uppercase; color: var(--brass) }
.brief h2 { margin: 0; font: 600 1.6rem / 1.2 var(--font-heading); overflow-wrap: anywhere }
.brief h2 { display: -webkit-box; -webkit-box-orient: vertical; -webkit-line-clamp: 4; overflow: hidden }
.advice, .remark { margin: 0; color: var(--muted-foreground) }

.tools { grid-area: tools; display: grid; gap: 0.5rem }
.buttons { display: flex; gap: 0.5rem }
.buttons button { flex: 1 }

/* A trial's way back shares a line with the score, so that a phone has no more to show. */
.tools:has(.back) { grid-template-columns: 1fr auto; align-items: center }
.tools:has(.back) .score { gap: 0.75rem }
.tools:has(.back) .buttons { grid-column: 1 / -1 }
.tools .back { padding-inline: 0.5rem; font-size: 0.8rem }

.score { display: flex; gap: 1.75rem; margin: 0 }
.score div { display: flex; align-items: baseline; gap: 0.5rem }
.score dt { color: var(--muted-foreground) }
.score dd { margin: 0; font-size: 1.4rem; font-weight: 600; font-variant-numeric: tabular-nums }

/* The gauge, and the words beside it. */

.balance {
  grid-area: balance;
  display: grid;
  grid-template-columns: 8.5rem 1fr;
  align-content: start;
  align-items: center;
  gap: 0.5rem 0.75rem;
  border-top: 1px solid var(--line);
}

.gauge { width: 100%; height: auto }
.gauge text { fill: var(--muted-foreground); font-size: 9px; text-anchor: middle; dominant-baseline: central }
.gauge .tipping { fill: #38211a }
.gauge .threshold { fill: var(--night); stroke: var(--ember); stroke-width: 1.5 }
.gauge .axes { stroke: #fff2 }
.gauge .level { fill: #5fd0b433; stroke: var(--jade) }
.gauge .bob { fill: #fff6d6; stroke: var(--night); transition: translate 0.25s ease-out }
.gauge .bob.past { fill: var(--ember) }

.reading { display: grid; gap: 0.6rem }
.reading p { display: grid; font-size: 0.85rem }
.reading strong { font-size: 1rem }
.reading .past { color: var(--ember) }

.marks { margin: 0; padding: 0; list-style: none; font-size: 0.8rem; color: var(--muted-foreground) }
.marks li { margin: 0 }
.marks li::before { content: ""; display: inline-block; width: 0.7em; height: 0.7em; margin-right: 0.5em; border: 1.5px solid }
.marks .threshold::before { color: var(--ember) }
.marks .level::before { color: var(--jade) }

/* The ledger. */

.ledger { grid-column: 1 / -1; border: 0; background: none; pointer-events: none }
.ledger table { table-layout: fixed; font-size: 0.85rem }
.ledger :is(th, td) { height: auto; padding: 0.3rem 0; background: none; white-space: nowrap }
.ledger tbody tr:last-child { font-size: 1rem; font-weight: 700; color: var(--brass) }
.ledger .name { display: flex; align-items: center; gap: 0.45rem }
.ledger .name svg { width: 1.1rem; height: 1.1rem }
.ledger .name [aria-label="locked"] { width: 0.8rem; color: var(--brass) }

.glyph { fill: none; stroke: currentColor; stroke-width: 2; stroke-linecap: round; stroke-linejoin: round }
.leaf { color: #68ba6c }
.moon { color: #70b0e8 }
.sun { color: #fabc34 }
.eye { color: #b284e2 }
.peak { color: #e46252 }

/* The strip under the canvas. It's there even when it's empty, so a notice never moves the floor. */

.notice {
  position: absolute;
  inset: auto 0 0;
  display: flex;
  flex-wrap: wrap;
  align-items: center;
  align-content: safe center;
  justify-content: center;
  gap: 0.25rem 0.75rem;
  height: var(--notice-height);
  padding-inline: 0.5rem;
  overflow-y: auto;
  font-size: clamp(0.75rem, 3.7cqw, 0.95rem);
  line-height: 1.25;
  text-align: center;
}

.notice:has(p) { border-top: 1px solid #f0be5866; background: var(--panel) }
.notice p { margin: 0 }

/* Messages. They never float, so that none can cover a button. */

.temple > .messages { grid-area: messages; padding-inline: 1.25rem }

.message, .messages [role] {
  display: flex;
  align-items: center;
  justify-content: space-between;
  gap: 0.5rem;
  margin: 0 0 0.5rem;
  padding: 0.15rem 0.25rem 0.15rem 0.75rem;
  border: 1px solid #f0be5866;
  border-radius: 0.5rem;
  background: #33240f;
  color: var(--foreground);
  font-size: 0.85rem;
  line-height: 1.2;
}

.messages button { flex: none }

/* The card that appears when the door opens. */

.victory {
  position: absolute;
  inset: auto 0 1rem;
  display: grid;
  justify-items: center;
  gap: 0.4rem;
  width: min(22rem, 100% - 2rem);
  margin: auto;
  padding: 1rem;
  border: 1px solid #f0be5866;
  border-radius: 0.75rem;
  background: #171412ee;
  box-shadow: 0 0.5rem 2rem #000a;
  text-align: center;
  animation: rise 0.4s 0.5s backwards;
}

.victory h2 { margin: 0; font: 600 1.4rem var(--font-heading) }
.victory p { margin: 0 0 0.3rem }
.victory .stars { font-size: 1.7rem }

.stars { display: inline-flex; gap: 0.15em; color: #6b5f53 }
.stars svg { width: 1em; height: 1em }
.stars .earned { color: var(--brass); fill: currentColor }

/* The workshop. */

.workshop .brief { grid-template-columns: 1fr auto; align-items: baseline }
.workshop .remark { grid-column: 1 / -1; font-size: 0.85rem }
.workshop canvas { outline-offset: -2px }
.workshop .score { gap: 1rem }
.workshop .score .past { color: var(--ember) }
.workshop .buttons { gap: 0.35rem }
.workshop .buttons button { height: 2.4rem; padding: 0 0.25rem; font-size: 0.8rem; line-height: 1.1; white-space: normal }
.workshop .buttons .primary { flex-grow: 1.3 }

.verdict b { color: var(--ember) }
.verdict .ready { color: var(--jade) }

.fields { display: flex; align-items: end; gap: 0.5rem }
.fields :is(label, .field) { display: grid; gap: 0.15rem; margin: 0; font-size: 0.8rem; font-weight: 500 }
.fields .name { flex: 1; min-width: 0 }
.fields input { min-width: 0 }
.problem { margin: 0; font-size: 0.8rem; color: var(--ember) }

.toolbox { display: grid; grid-template-columns: repeat(7, minmax(0, 1fr)); gap: 0.2rem }
.toolbox button { flex-direction: column; gap: 0.1rem; height: auto; min-height: 2.6rem; padding: 0.2rem 0 }
.toolbox button[aria-pressed="true"] { box-shadow: inset 0 0 0 2px var(--brass) }
.toolbox :is(svg, .block) { width: 1.25rem; height: 1.25rem }
.toolbox .block { border-radius: 0.2rem; background: currentColor }
.toolbox .block svg { display: block; padding: 0.1rem; color: var(--night) }
.toolbox small { font-size: 0.62rem; line-height: 1 }
.toolbox .shortcut { zoom: 0.7 }

.settings {
  grid-area: balance;
  display: grid;
  grid-template-columns: minmax(0, 1fr);
  align-content: start;
  gap: 0.6rem;
  border-top: 1px solid var(--line);
}

.settings .muted { margin: 0; font-size: 0.8rem }
.settings > button { height: auto; min-height: 2.25rem; white-space: normal; overflow-wrap: anywhere }

/* The dialogs. */

dialog > header { display: flex; align-items: center; gap: 1rem; margin-bottom: 0.75rem }
dialog > header h2 { flex: 1; margin: 0; font: 600 1.5rem var(--font-heading) }
dialog > header p { margin: 0; color: var(--brass) }

.help { width: min(52rem, 100% - 1rem); max-width: none }
.help ol { display: grid; align-content: start; gap: 0.7rem; margin: 0; padding-left: 1.3rem }
.help b, .help ::marker { color: var(--brass) }
.help .muted { margin-top: 0.75rem; font-size: 0.85rem }

.atlas { width: min(60rem, 100% - 1rem); max-width: none }
.doors { display: grid; grid-template-columns: repeat(auto-fill, minmax(13rem, 1fr)); gap: 0.6rem }

.door {
  display: flex;
  align-items: center;
  justify-content: start;
  gap: 0.7rem;
  padding: 0.6rem;
  border: 1px solid var(--line);
  border-radius: 0.6rem;
  text-align: start;
}

.daily, .build { width: 100%; margin-bottom: 0.6rem }
:is(.daily, .build) > svg { width: 2rem; height: 2rem; margin: 0 1.1rem; color: var(--brass) }
.door:hover { background: #fff1 }
.door[aria-current="true"] { border-color: var(--brass) }
.door > span { display: grid; gap: 0.2rem; line-height: 1.2 }
.door small { color: var(--muted-foreground) }
.door .under-way { font-size: 0.8rem; color: var(--jade) }

.door .miniature { flex: none; width: 4.2rem; height: 4.2rem; border-radius: 0.3rem; background: #3b3026 }
.my-chambers h3 { margin: 1.25rem 0 0.6rem; font: 600 1.2rem var(--font-heading) }
.my-chambers ul { display: grid; grid-template-columns: repeat(auto-fill, minmax(16rem, 1fr)); align-items: start; gap: 0.6rem; margin: 0; padding: 0 }
.my-chambers li { display: grid; gap: 0.4rem; margin: 0; padding-bottom: 0.5rem; border: 1px solid var(--line); border-radius: 0.6rem }
.my-chambers li > :not(.door) { margin-inline: 0.6rem }
.my-chambers .door, dialog.confirm { overflow-wrap: anywhere }
.my-chambers .door:not([aria-current="true"]) { border-color: transparent }
.my-chambers textarea { min-width: 0; scroll-margin-bottom: 3rem; resize: none; word-break: break-all }
.my-chambers .address { display: grid; gap: 0.25rem }

.miniature rect { fill: currentColor }
.miniature .post { fill: #7d746e }
.miniature .carving { fill: none; stroke: currentColor; stroke-width: 0.16 }

@keyframes rise { from { opacity: 0; translate: 0 1rem } }

/* A narrow window that's upright has one column, with the buttons just under the floor. */

@media (max-width: 60rem) and (orientation: portrait), (max-width: 36rem) {
  /* The stage gets the height that the rest of the first screen leaves, so the buttons stay in
     sight whatever their size. The last row takes none of it, and runs on below the window. */
  .temple {
    grid-template:
      "masthead" auto
      "brief" auto
      "stage" minmax(16rem, calc(min(116vw, 60svh) + var(--notice-height)))
      "tools" auto
      "balance" 0
      / minmax(0, 1fr);
    align-content: start;
    height: 100svh;
    min-height: 0;
  }

  .stage { position: relative; height: auto }
  .balance, .settings { align-self: start }
  .masthead, .brief, .tools, .balance, .settings { padding-inline: 1rem }
  .brief { padding-block: 0.5rem }
  .brief h2 { font-size: 1.3rem }

  /* There's no room to spare, so messages lie over the advice, where there are no buttons. */
  .temple > .messages {
    grid-area: brief;
    display: grid;
    align-content: safe end;
    contain: size;
    padding-inline: 0.5rem;
    overflow-y: auto;
  }

  .temple > .messages:not(:has(button)) { pointer-events: none }
  .temple > .messages > * { display: flow-root; background: var(--panel) }
  .temple > .messages :is(.message, [role]) { margin-bottom: 0.1rem; padding-block: 0 }

  .brief.long h2 { font-size: 1rem }
  .workshop .brief { min-height: 4.75rem }
  .workshop .tools { padding-block: 0.4rem }
  .workshop .settings { padding-top: 0.3rem }
  .toolbox .shortcut { display: none }
}

@media (prefers-reduced-motion: reduce) {
  .victory { animation: none }
  .gauge .bob { transition: none }
}
