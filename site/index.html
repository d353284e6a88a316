<!doctype html>
<html lang="en">
<head>
  <meta charset="utf-8">
  <meta name="viewport" content="width=device-width, initial-scale=1">
  <title>Portrait of a Suitor</title>
  <meta name="description" content="Arrange matches for a royal line of spaniels, and learn each court painter's lies.">
  <meta name="theme-color" content="#19332b">
  <link rel="icon" href="/icon.svg">
  %SCRIPTS%
  %STYLES%
</head>
<body></body>
</html>
