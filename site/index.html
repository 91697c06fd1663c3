<!doctype html>
<html lang="en">
<head>
  <meta charset="utf-8">
  <meta name="viewport" content="width=device-width, initial-scale=1">
  <title>In Line Behind Myself</title>
  <meta name="description" content="Get a tour group's papers stamped in one repeating minute, alongside recordings of your earlier attempts.">
  %SCRIPTS%
  %STYLES%
</head>
<body></body>
</html>
