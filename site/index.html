<!doctype html>
<html lang="en">
<head>
  <meta charset="utf-8">
  <meta name="viewport" content="width=device-width, initial-scale=1">
  <title>The Frog Who Prefers Backward</title>
  <meta name="description" content="Frogs leap along a keyboard of sinking lily pads, backward whenever they can, and play the tune that they make.">
  <link rel="icon" href="/frog.svg">
  %SCRIPTS%
  %STYLES%
</head>
<body></body>
</html>
