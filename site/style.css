@import "stet/look";

@palette { color: #f2b84b; gray: warm }

:root {
  color-scheme: dark;
  --font-heading: "Iowan Old Style", "Palatino Linotype", Palatino, Georgia, "Liberation Serif", serif;
  --font-size: 15px;
  --radius: 10px;

  --dark: #120a16;
  --panel: #1e1324;
  --edge: #3b2a44;
  --ink: #f6ecdf;
  --faint: #b7a6ba;
  --gold: #f2b84b;

  /* Each of you keeps one color, from your sweater to your thoughts. */
  --you: #58c2b8;
  --you-shade: #3fa39c;
  --them: #f59c7a;
  --them-shade: #dd7e5e;
}

html, body { background: var(--dark); color: var(--ink) }
h1, h2, h3 { font-family: var(--font-heading) }

.tone-fright { --tone: #ff7a70 }
.tone-suspense { --tone: #8fd0a8 }
.tone-chase { --tone: #ffab5c }
.tone-joke { --tone: #ffe070 }
.tone-dull { --tone: #b4b0b8 }
.tone-romance { --tone: #ffa3cd }
.tone-silence { --tone: #9fb0ff }

@media (prefers-reduced-motion: reduce) {
  * { animation: none !important; transition: none !important }
}
