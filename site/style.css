@import "stet/look";

@palette { color: #b8431f; gray: warm }

:root {
  --font-heading: "Iowan Old Style", "Palatino Linotype", Palatino, Georgia, "Liberation Serif", serif;
  --typewriter: "American Typewriter", "Courier New", "Liberation Mono", monospace;
  --desk: #21403c;
  --desk-dark: #172f2c;
  --cream: #fbf2dc;
  --kraft: #e9d3a5;
  --ink: #33261c;
  --pencil: #66543f;
  --gold: #f4c35a;
  --alarm: #a82a17;
  --leaf: #2b6238;
  --rose: #a72d65;
  --elephant-flag: #3b5ea8;
  --hippo-flag: #b83c72;
  --lift: 0 1px 1px rgb(0 0 0 / 0.25), 0 6px 14px rgb(0 0 0 / 0.25);
}

body, .light {
  background: var(--desk);
  color: var(--ink);
}

dialog {
  background: var(--cream);
  color: var(--ink);
}

dialog[open] {
  display: grid;
  gap: 1rem;
}

dialog > * { margin: 0 }

/* A long dialog gives its title the focus, so that it opens at the top. */
dialog h2 {
  outline: none;
  font-size: 1.6rem;
}

:root:has(:modal) { overflow: hidden }

h1, h2, h3 { font-family: var(--font-heading) }
h1, h2, h3, p, ul, ol, dl, dd { margin: 0 }

dialog button:not(.primary, .danger), article > footer > :is(button, .button):not(.primary) {
  background: var(--kraft);
}

.on-desk {
  border-color: transparent;
  background: rgb(255 255 255 / 0.1);
  color: var(--cream);
}

:is(.on-desk, .desk > footer button, .tellings a):focus-visible { outline-color: var(--gold) }
.on-desk:hover { background: rgb(255 255 255 / 0.2) }

/* This keeps a toast, and a control that takes the focus, clear of the bar with the Post button. */
.toasts { --toasts-inset: auto 1rem 6.5rem auto }
:root { scroll-padding-block: 3rem 6.5rem }
:root:has(.desk [role="alert"]) { scroll-padding-bottom: 10rem }

/* In a narrow window, the tabs and both giants' plans are held at the top. */
@media (width < 68rem) {
  :root { scroll-padding-top: 5.75rem }
}

/* Each giant has its own paper and its own hand, which stay with a clipping wherever it goes. */
.by-elephant {
  --paper: #e8eff8;
  --hand-ink: #1f3566;
  --hand: italic 1.125rem / 1.3 var(--font-heading);
  --marker: #c0d3f2;
}

.by-hippo {
  --paper: #fce6e0;
  --hand-ink: #68233f;
  --hand: 600 0.9rem / 1.45 var(--typewriter);
  --marker: #f7bfba;
}

@media (prefers-reduced-motion: reduce) {
  *, ::before, ::after {
    animation: none !important;
    transition: none !important;
  }
}

/* The drawings are made of paper too. */
.cutout { filter: drop-shadow(0 2px 1.2px rgb(40 20 10 / 0.3)) }
