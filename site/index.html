<!doctype html>
<html lang="en" class="dark">
<head>
  <meta charset="utf-8">
  <meta name="viewport" content="width=device-width, initial-scale=1">
  <meta name="description" content="Pin notes among the stars, and hear the planets play them forward, backward and forward again.">
  <meta name="theme-color" content="#080b1c">
  <title>Retrograde Night Music</title>
  %SCRIPTS%
  %STYLES%
</head>
<body></body>
</html>
