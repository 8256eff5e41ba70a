.plan-figure { display: grid; gap: 0.75rem; margin: 0 }

/* The walls are the background, which shows between the rooms. */
.plan {
  --wall: color-mix(in oklab, var(--foreground) 72%, var(--card));
  display: grid; gap: 3px; padding: 6px; border-radius: 4px; background: var(--wall);
}
.plan > div { display: flex; gap: 3px; height: clamp(5rem, 12vw, 8rem) }
.plan > div:first-child { height: clamp(6.5rem, 16vw, 11.5rem) }
.plan.mirrored > div { flex-direction: row-reverse }

.plan button {
  position: relative; flex: 1 1 0; min-width: 0; height: auto; padding: 0.125rem;
  display: flex; flex-direction: column; align-items: center; justify-content: center; gap: 0.4rem;
  border-radius: 0; background: var(--card);
  font-size: clamp(0.8rem, 2.5vw, 0.95rem); font-weight: 500; line-height: 1.2; text-align: center; white-space: normal;
}
.plan button :global(svg) { width: 1.75rem; height: 1.75rem; stroke-width: 1.5 }
.plan button:hover { background: color-mix(in oklab, var(--primary) 12%, var(--card)) }
.plan button:focus-visible { outline: 2px solid currentColor; outline-offset: -6px }
.plan button[aria-pressed=true] { background: var(--primary); color: var(--primary-foreground) }
.plan .room-living_room { flex-grow: 1.5 }
.plan .room-kitchen { flex-grow: 1.3 }

/* Windows and the front door are gaps in the outer wall. */
.plan button::before {
  content: ""; position: absolute; inset: auto 24% -6px; height: 6px; box-sizing: border-box;
  border-block: 1px solid var(--wall); background: #b5dff0;
}
.plan > div:first-child button::before { inset: -6px 22% auto }
.plan .room-entrance::before { border: 0; background: #d9a55b }
