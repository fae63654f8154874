<!doctype html>
<html lang="en">
<head>
  <meta charset="utf-8">
  <meta name="viewport" content="width=device-width, initial-scale=1">
  <title>Home Before the Melt</title>
  <meta name="description" content="A puzzle of stepping stones, sluice gates and a rising glacial stream.">
  %SCRIPTS%
  %STYLES%
</head>
<body></body>
</html>
