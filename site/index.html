<!doctype html>
<html lang="en">
<head>
  <meta charset="utf-8">
  <meta name="viewport" content="width=device-width, initial-scale=1">
  <title>Cost of Bringing Them Home</title>
  <meta name="description" content="A shipping budget for artworks returning to Benin City.">
  %SCRIPTS%
  %STYLES%
</head>
<body></body>
</html>
