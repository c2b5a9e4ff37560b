<!doctype html>
<html lang="en">
<head>
  <meta charset="utf-8">
  <meta name="viewport" content="width=device-width, initial-scale=1">
  <meta name="description" content="Type a lullaby, play its melody, and the moon sings it back.">
  <title>Sing What I Type</title>
  <link rel="icon" href="moon.svg">
  %SCRIPTS%
  %STYLES%
</head>
<body></body>
</html>
