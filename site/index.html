<!doctype html>
<html lang="en">
<head>
  <meta charset="utf-8">
  <meta name="viewport" content="width=device-width, initial-scale=1">
  <title>Before the Courtyard Dries</title>
  <meta name="description" content="Paint the paving with a broom-sized water brush, and photograph it before the sun takes it back.">
  <meta name="theme-color" content="#f6efe0">
  <link rel="icon" href="/icon.svg">
  %SCRIPTS%
  %STYLES%
</head>
<body></body>
</html>
