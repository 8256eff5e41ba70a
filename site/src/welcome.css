.welcome { display: grid; min-height: 100dvh }

/* The background is a wall of small tiles. */
.pitch {
  display: grid; align-content: center; gap: 1rem; padding: clamp(1.5rem, 6vw, 5rem); color: white;
  background:
    linear-gradient(#ffffff10 1px, transparent 0) 0 0 / 1.5rem 1.5rem,
    linear-gradient(90deg, #ffffff10 1px, transparent 0) 0 0 / 1.5rem 1.5rem,
    #0a5644;
}
.pitch h1 { margin: 0.5rem 0 0; color: inherit; font-size: clamp(1.75rem, 3.6vw, 3rem); line-height: 1.1 }
.pitch p { margin: 0; max-width: 28rem; font-size: clamp(1rem, 1.6vw, 1.2rem) }
.pair { --drawing: clamp(3.5rem, 10vw, 8rem); --line: 2; display: flex; gap: 0.5rem }
.door { display: grid; align-content: center; justify-items: center; gap: 1rem; padding: 1.5rem }

@media (width >= 50rem) {
  .welcome { grid-template-columns: 1fr 1fr }
}
