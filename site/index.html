<!doctype html>
<html lang="en">
<head>
  <meta charset="utf-8">
  <meta name="viewport" content="width=device-width, initial-scale=1">
  <title>Cog Railway Melody Adder</title>
  <meta name="description" content="Bumpy wheels add their heights to move one whistle, and make a long tune from a few tiny patterns.">
  %SCRIPTS%
  %STYLES%
</head>
<body></body>
</html>
