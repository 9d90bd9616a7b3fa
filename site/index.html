<!doctype html>
<html lang="en">
<head>
  <meta charset="utf-8">
  <meta name="viewport" content="width=device-width, initial-scale=1">
  <title>The Back Half</title>
  <meta name="description" content="Play the rear of a pantomime horse, and then watch it from the stalls.">
  %SCRIPTS%
  %STYLES%
</head>
<body></body>
</html>
