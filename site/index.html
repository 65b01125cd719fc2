<!doctype html>
<html lang="en">
<head>
  <meta charset="utf-8">
  <meta name="viewport" content="width=device-width, initial-scale=1">
  <title>A Hagfish in the Hand</title>
  <meta name="description" content="Grab a hagfish anywhere. It ties a knot in its tail, slides it up to your fingers and levers itself free.">
  %SCRIPTS%
  %STYLES%
</head>
<body></body>
</html>
