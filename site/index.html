<!doctype html>
<html lang="en">
<head>
  <meta charset="utf-8">
  <meta name="viewport" content="width=device-width, initial-scale=1">
  <title>How to Ring a Planet</title>
  <meta name="description" content="Send a rubble moon past a planet, and let the tides pull it into rings and moonlets.">
  <meta name="theme-color" content="#0d1020">
  <link rel="icon" href="icon.svg">
  %SCRIPTS%
  %STYLES%
</head>
<body></body>
</html>
