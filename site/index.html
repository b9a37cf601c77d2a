<!doctype html>
<html lang="en">
<head>
  <meta charset="utf-8">
  <meta name="viewport" content="width=device-width, initial-scale=1">
  <meta name="description" content="Rub the edge of a dinner gong, and watch spilled seeds race for the lines that stay still.">
  <meta name="theme-color" content="#10231f">
  <link rel="icon" href="/icon.svg">
  <title>Stampede on the Gong</title>
  %SCRIPTS%
  %STYLES%
</head>
<body></body>
</html>
