@import "stet/look";

/* This is the green of the mosaic tiles in an estate's lift lobby. */
@palette { color: #0b6b53; gray: warm }

:root { --radius: 0.5rem; --font-size: 0.9375rem }

/* Signing in */
.sign-in { width: 100%; max-width: 24rem; margin-inline: auto }
.signed-out { visibility: hidden }
.sign-in-again { width: 26rem; border: 0; background: none; box-shadow: none }
.sign-in-again[open] { display: grid; gap: 1rem }
.sign-in-again > .row { order: -1 }
.sign-in-again::backdrop { background: var(--background) }
fieldset[name=code] { display: contents }

/* Forms */
.password-form { max-width: 28rem }
.form-dialog { width: 34rem }
.form-dialog > h2 { margin-bottom: 1rem }
.fields { display: grid; grid-template-columns: repeat(auto-fit, minmax(9rem, 1fr)); gap: 1rem; align-items: start }
.flat-boxes > label { gap: 0.3rem; padding: 0.25rem 0.45rem; border: 1px solid var(--border); border-radius: var(--radius) }
.flat-boxes > label:has(:checked) { border-color: var(--primary) }
.labelled { display: grid; gap: 0.375rem }
.labelled > span { font-weight: 500 }

/* Drawings of parts */
.drawing {
  flex: none; box-sizing: border-box;
  width: var(--drawing, 2.5rem); height: var(--drawing, 2.5rem); padding: calc(var(--drawing, 2.5rem) / 8);
  border-radius: var(--radius); background: color-mix(in oklab, var(--primary) 9%, var(--card));
  fill: none; stroke: var(--primary-text); stroke-width: var(--line, 3); stroke-linecap: round; stroke-linejoin: round;
}
.drawing.flipped { scale: -1 1 }
.pictured { display: flex; align-items: center; gap: 0.75rem; line-height: 1.3 }
code { white-space: nowrap }
.item-cell { --gap: 0.5rem; padding-block: 0.25rem }
.item-cell small { display: block }
.exception { max-width: 18rem; padding-inline-start: 0.6rem; border-inline-start: 3px solid var(--warning); overflow-wrap: anywhere }
.row-buttons { display: flex; justify-content: end; gap: 0.375rem }

/* Links that look like cards */
.tiles { display: grid; grid-template-columns: repeat(auto-fill, minmax(min(16rem, 100%), 1fr)); gap: 0.75rem }
.tile {
  display: flex; align-items: center; gap: 1rem; padding: 0.875rem 1rem;
  border: 1px solid var(--border); border-radius: calc(var(--radius) * 1.5);
  background: var(--card); color: inherit; text-decoration: none;
}
a.tile:hover { border-color: var(--primary) }
.tile > div { display: grid; gap: 0.2rem; justify-items: start; min-width: 0; overflow-wrap: anywhere }
.tile > svg:not(.drawing) { flex: none; width: 2rem; height: 2rem; color: var(--primary-text); stroke-width: 1.5 }
.tile small { color: var(--muted-foreground) }

/* Picking a flat */
.address-form { display: grid; grid-template-columns: 2fr 1fr 1fr auto; gap: 0.75rem; align-items: end; max-width: 44rem }
.address-form > button { align-self: end }
@media (width < 40rem) {
  .address-form { grid-template-columns: 1fr 1fr }
  .address-form > :is(label, button) { grid-column: 1 / -1 }
}

/* Who is already in a newcomer's flat */
.occupants { display: grid; gap: 0.375rem; margin: 0.5rem 0 0; padding-inline-start: 0.6rem; border-inline-start: 3px solid var(--warning); list-style: none }
.occupants > li { display: flex; flex-wrap: wrap; align-items: center; gap: 0.25rem 0.75rem }

/* A block seen from the street */
.tower {
  display: grid; gap: 2px; overflow-x: auto; padding: 0.75rem;
  border: 1px solid var(--border); border-block: 0.5rem solid var(--muted-foreground);
  border-radius: var(--radius) var(--radius) 0 0; background: var(--card);
}
.storey { display: flex; gap: 2px; font-size: 0.75rem; line-height: 1.5rem }
.storey > span { flex: 0 0 2.75rem; color: var(--muted-foreground); font-variant-numeric: tabular-nums }
.storey > a { flex: 1 0 1.75rem; color: var(--foreground); text-align: center; text-decoration: none }
.storey > a:hover { outline: 2px solid var(--foreground) }
.swatch {
  --tint: color-mix(in oklab, oklch(0.7 var(--chroma, 0.15) var(--hue, 0)) 38%, var(--card));
  position: relative; border-radius: 3px; background: var(--tint);
}
.swatch.mirrored { background: repeating-linear-gradient(135deg, var(--tint) 0 4px, color-mix(in oklab, var(--tint) 35%, var(--card)) 4px 8px) }
.swatch.unplanned { background: none; outline: 1px dashed var(--muted-foreground); outline-offset: -1px }
.swatch.renovated::after {
  content: ""; position: absolute; inset: 3px 3px auto auto; width: 7px; height: 7px;
  border-radius: 50%; background: var(--foreground);
}
i.swatch { display: inline-block; flex: none; width: 1.25rem; height: 1.25rem }
.legend { --chroma: 0; --gap: 1.25rem; font-size: 0.875rem }
.legend > span { display: flex; align-items: center; gap: 0.4rem }

/* A part, shown large */
.offers { --drawing: 4rem; --line: 2.4; --gap: 0.5rem; grid-template-columns: 1fr }
.price { margin-inline-start: auto; font-weight: 600; font-variant-numeric: tabular-nums }
.item-card { --drawing: clamp(5.5rem, 20vw, 10rem); --line: 1.6; display: flex; align-items: center; gap: clamp(1rem, 3vw, 1.75rem) }
.item-card h3 { margin-bottom: 0.6rem; font-size: 1.15rem }
.facts { display: grid; grid-template-columns: auto 1fr; gap: 0.4rem 1rem; align-items: baseline; margin: 0 }
.facts dt { color: var(--muted-foreground) }
.facts dd { margin: 0; overflow-wrap: anywhere }

/* Orders */
.quantity { display: grid; grid-template-columns: minmax(5rem, 8rem) 1fr; gap: 1rem; align-items: start }
.quantity > p { display: grid; justify-items: end }
.quantity output { font-size: 1.6rem; font-weight: 650; font-variant-numeric: tabular-nums }
.replacement { grid-template-columns: 1fr auto }
.order-link { font-size: 1.1em; font-weight: 650 }
.takings { display: flex; flex-wrap: wrap; align-items: center; gap: 1rem 2rem; margin-bottom: 1rem }
.takings > .stats { flex: 1 1 24rem }
.badges { display: grid; gap: 0.25rem; justify-items: start }
.correction {
  --tone: #e3a008;
  display: grid; gap: 0.5rem;
  padding: clamp(0.75rem, 3vw, 1.25rem); border: 1px solid var(--tone); border-radius: calc(var(--radius) * 1.5);
  background: color-mix(in oklab, var(--tone) 8%, var(--card));
}
.correction.settled { --tone: var(--border) }
:is(.correction, dialog) .item-card { --drawing: 5.5rem; --line: 2 }
.choices { display: grid; grid-template-columns: repeat(auto-fit, minmax(min(22rem, 100%), 1fr)); gap: 1.25rem; margin-top: 0.5rem }
.choices > div { display: grid; gap: 0.6rem; align-content: start }

@media (width < 30rem) {
  .offers { --drawing: 3rem }
  .tile { gap: 0.75rem; padding: 0.75rem }
  .item-card, :is(.correction, dialog) .item-card { --drawing: 4.25rem; --line: 2.2; padding: 0.875rem }
}
