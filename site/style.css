@import "stet/look";

@palette { color: #f2b84b; gray: warm }

:root {
  color-scheme: dark;
  --font-heading: "Iowan Old Style", "Palatino Linotype", Palatino, Georgia, "Liberation Serif", serif;
  --radius: 10px;

  --dark: #120a16;
  --panel: #1e1324;
  --edge: #3b2a44;
  --ink: #f6ecdf;
  --faint: #b7a6ba;
  --gold: #f2b84b;

  /* Each of you keeps one color, from your sweater to your thoughts. */
  --you: #58c2b8;
  --you-shade: #3fa39c;
  --them: #f59c7a;
  --them-shade: #dd7e5e;
}

body { background: var(--dark); color: var(--ink) }

@media (prefers-reduced-motion: reduce) {
  svg, svg * { animation: none !important; transition: none !important }
}
