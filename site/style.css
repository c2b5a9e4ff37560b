@import "stet/look";

@palette { color: #f6d58a; gray: cool }

/* It's always night here, whatever the device prefers. */
:root {
  --radius: 0.75rem;
  --font-heading: "Iowan Old Style", "Palatino Linotype", Palatino, Georgia, serif;
  --night: #12142e;
  --moonlight: #f6d58a;
  --ink: #f1eefc;
  --dim-ink: #aeb0d8;
  --drift: #8fe3d0;
  --flag: #ff9d9d;
  --veil: rgb(255 255 255 / 0.06);
  --edge: rgb(255 255 255 / 0.14);
}

body {
  min-height: 100dvh;
  color: var(--ink);
  background: linear-gradient(var(--night), #1f1f4b 60%, #382a5c);
}

main {
  --secondary: #3b3873;
  --muted: #3b3873;
  --accent: #48458a;
  --popover: #2c2a5c;
  --border: var(--edge);
  --muted-foreground: var(--dim-ink);
}

h1, h2 { font-family: var(--font-heading); font-weight: 500 }

/* Toasts keep clear of the piano. Where they share its column, notices.stet finds them room. */
.toasts { --toasts-inset: auto auto 1rem 1rem }

@media (max-width: 62rem) {
  /* The newest is first, so any that don't fit are older, and can be scrolled to. */
  .toasts {
    max-height: min(80dvh, var(--room) - 1.5rem) !important;
    overflow-y: auto;
    scrollbar-width: none;
  }

  .toasts.at-top { --toasts-inset: 0.5rem auto auto 1rem }
}
