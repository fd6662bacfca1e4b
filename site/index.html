<!doctype html>
<html lang="en">
<head>
  <meta charset="utf-8">
  <meta name="viewport" content="width=device-width, initial-scale=1">
  <title>Who's Next: a barbershop waiting board</title>
  <meta name="description" content="A walk-in board for a barbershop that quotes honest waits.">
  <meta name="theme-color" content="#16263f">
  <link rel="icon" href="/pole.svg">
  %SCRIPTS%
  %STYLES%
</head>
<body></body>
</html>
