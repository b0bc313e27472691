<!doctype html>
<html lang="en">
<head>
  <meta charset="utf-8">
  <meta name="viewport" content="width=device-width, initial-scale=1">
  <title>The Flaw in the Sapphire</title>
  <meta name="description" content="Look into a gem, tell its flaws from their reflections, and make one cut.">
  %SCRIPTS%
  %STYLES%
</head>
<body></body>
</html>
