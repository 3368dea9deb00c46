<!doctype html>
<html lang="en">
<head>
  <meta charset="utf-8">
  <meta name="viewport" content="width=device-width, initial-scale=1">
  <title>How the Goat Got Elected</title>
  <meta name="description" content="A logic puzzle. Work out a village's twelve ranked ballots, and watch a goat become mayor.">
  <link rel="icon" href="/favicon.svg">
  %SCRIPTS%
  %STYLES%
</head>
<body></body>
</html>
