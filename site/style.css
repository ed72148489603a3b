@import "stet/look";

@palette { color: #e3b65f; gray: cool }

/* The page is a dark theater, whatever the device prefers. */
:root {
  color-scheme: dark;
  --font-heading: "Iowan Old Style", "Palatino Linotype", Palatino, Georgia, "Liberation Serif", serif;
  --radius: 10px;
  --ink: #121a24;
  --night: #18232f;
  --cream: #f6ecd6;
  --brass: #e3b65f;
  --dark-brass: #8f6c2c;
  --dim: #a9b6c2;
  --line: #ffffff1c;
}

body { background: var(--ink); color: var(--cream) }
