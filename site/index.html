<!doctype html>
<html lang="en" class="dark">
<head>
  <meta charset="utf-8">
  <meta name="viewport" content="width=device-width, initial-scale=1">
  <title>Sweeping Up the Spells</title>
  <meta name="description" content="Knock a broom among drifting scraps of magic, and start a chain in which each spell changes how the next one bursts.">
  <meta name="theme-color" content="#0c0a1c">
  <link rel="icon" href="/icon.svg">
  %SCRIPTS%
  %STYLES%
</head>
<body></body>
</html>
