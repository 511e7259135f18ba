<!doctype html>
<html lang="en" class="dark">
<head>
  <meta charset="utf-8">
  <meta name="viewport" content="width=device-width, initial-scale=1">
  <title>Draining Bubble Colors</title>
  <meta name="description" content="A puzzle on a soap bubble, where every cell changes color once for each row that it falls.">
  <meta name="theme-color" content="#0e0c2c">
  <link rel="icon" href="/icon.svg">
  %SCRIPTS%
  %STYLES%
</head>
<body></body>
</html>
