<!doctype html>
<html lang="en" class="dark">
<head>
  <meta charset="utf-8">
  <meta name="viewport" content="width=device-width, initial-scale=1">
  <meta name="description" content="Shove stacked rolling boards to hurry some metronomes and delay others, until the clatter becomes a rhythm.">
  <meta name="theme-color" content="#121a24">
  <title>Nudge the Metronomes</title>
  <link rel="icon" href="icon.svg" type="image/svg+xml">
  %SCRIPTS%
  %STYLES%
</head>
<body></body>
</html>
