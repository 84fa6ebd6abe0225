<!doctype html>
<html lang="en">
<head>
  <meta charset="utf-8">
  <meta name="viewport" content="width=device-width, initial-scale=1">
  <title>Crystals Out of the Melt</title>
  <meta name="description" content="Trade the shares of minerals crystallizing from a magma until the leftover liquid matches your rocks.">
  <link rel="icon" href="/icon.svg">
  %SCRIPTS%
  %STYLES%
</head>
<body></body>
</html>
