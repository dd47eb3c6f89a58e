<!doctype html>
<html lang="en">
<head>
  <meta charset="utf-8">
  <meta name="viewport" content="width=device-width, initial-scale=1">
  <title>Sea Glass Sorting Song</title>
  <meta name="description" content="Place swapping gates along lanes of tuned sea glass, and hear a jumbled melody settle into a rising scale.">
  <meta name="theme-color" content="#0b3d45">
  <link rel="icon" href="/icon.svg">
  %SCRIPTS%
  %STYLES%
</head>
<body></body>
</html>
