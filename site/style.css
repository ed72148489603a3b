@import "stet/look";

@palette { color: #e3b65f; gray: cool }

/* The page is a dark theater, whatever the device prefers. */
:root {
  color-scheme: dark;
  --font-heading: "Iowan Old Style", "Palatino Linotype", Palatino, Georgia, "Liberation Serif", serif;
  --radius: 10px;
  --ink: #121a24;
  --night: #18232f;
  --cream: #f6ecd6;
  --brass: #e3b65f;
  --dark-brass: #8f6c2c;
  --dim: #a9b6c2;
  --line: #ffffff1c;
  --beat-edge: #ffffff38;

  /* A tick or a shove that's aimed, a hint, and a dead end. */
  --lamp: #fff6dd;
  --hint: #ffd571;
  --faint-hint: #ffd57166;
  --stuck: #ffa08f;

  /* The dial's halves, which the tags and Compose's cells also use. */
  --light-half: #33465a;
  --dark-half: #0c1219;
  --tag-edge: #5b6f84;

  /* The scenery. */
  --floor: #5a4128;
  --dark-wood: #2b1808;
  --shade: #0003;
}

body { background: var(--ink); color: var(--cream) }

/* These are shared by the stage, Compose and the dialogs. A view's other styles are beside it in src/. */
h2 { font: 700 2.2rem / 1.15 var(--font-heading) }
h3, .small-heading { color: var(--dim); font-size: 0.75rem; letter-spacing: 0.12em; text-transform: uppercase }
button[aria-pressed="true"] { border-color: var(--brass); background: var(--brass); color: var(--ink) }

@property --beam { syntax: "<color>"; inherits: false; initial-value: #3a5873aa }
.spotlight { background: radial-gradient(ellipse 60% 95% at 50% 100%, var(--beam), transparent) }
