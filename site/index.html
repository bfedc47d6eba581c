<!doctype html>
<html lang="en">
<head>
  <meta charset="utf-8">
  <meta name="viewport" content="width=device-width, initial-scale=1">
  <meta name="description" content="Steer the sea toward a buried giant, and keep a village on the cliff above it.">
  <title>The Retreating Fossil Coast</title>
  %SCRIPTS%
  %STYLES%
</head>
<body></body>
</html>
