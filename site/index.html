<!doctype html>
<html lang="en">
<head>
  <meta charset="utf-8">
  <meta name="viewport" content="width=device-width, initial-scale=1">
  <title>Fire Radio Lists Compared</title>
  <meta name="description" content="Pair two agencies’ radio channel lists by who can really hear whom.">
  %SCRIPTS%
  %STYLES%
</head>
<body></body>
</html>
