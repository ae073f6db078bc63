@import "stet/look";

@palette { color: #1f5c4a; gray: warm }

/* Green is money that's paid, and amber is money that's held back. */
:root {
  --radius: 6px;
  --font-heading: "Iowan Old Style", "Palatino Linotype", Palatino, Charter, Georgia, "Liberation Serif", serif;
  --desk: light-dark(#f5f1e8, #161513);
  --paper: light-dark(#fffefb, #201f1c);
  --rule: light-dark(#e0d9ca, #38352f);
  --faint: light-dark(#a79f8e, #6f6a5f);
  --paid: light-dark(#1f5c4a, #7cc7ab);
  --paid-soft: light-dark(#e7f2ea, #1d332b);
  --held: light-dark(#8a5508, #e8b765);
  --held-soft: light-dark(#fcf1d8, #382c16);
  --gutter: clamp(0.75rem, 3vw, 2rem);
}

body { background: var(--desk) }
h1, h2, h3 { font-family: var(--font-heading); font-weight: 600; letter-spacing: -0.01em; overflow-wrap: anywhere }

.page {
  display: grid;
  grid-template: auto 1fr auto / minmax(0, 1fr);
  max-width: 96rem;
  min-height: 100dvh;
  margin-inline: auto;
  padding-inline: var(--gutter);
}

.colophon { padding-block: 2rem 1.25rem; color: var(--muted-foreground); font-size: 0.8rem; text-align: center }

.paper { --background: var(--paper); --card: var(--paper); --row-background: var(--paper); border: 1px solid var(--rule); border-radius: 10px; background: var(--paper); box-shadow: 0 1px 2px #0000000a, 0 8px 24px -12px #00000018 }
.overline { color: var(--muted-foreground); font: 600 0.72rem var(--font-sans); letter-spacing: 0.09em; text-transform: uppercase }
.problem { color: var(--destructive); font-size: 0.875rem }

@media screen { .print-only { display: none !important } }

@media print {
  :root { color-scheme: light }
  body { background: none }
  .page { display: block; padding-inline: 0.5rem }
  .paper { border: 0; background: none; box-shadow: none }
  .screen-only, button, select { display: none !important }

  /* Paper can't be dragged, so it gets the whole tree, however the screen's is zoomed. */
  .zoomable-picture { scale: none !important; translate: none !important; transition: none !important }
}
