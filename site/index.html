<!doctype html>
<html lang="en">
<head>
  <meta charset="utf-8">
  <meta name="viewport" content="width=device-width, initial-scale=1">
  <title>Both Towers Are Owed</title>
  <meta name="description" content="A puzzle about ending a feud between two towers that can never agree on what anything was worth.">
  %SCRIPTS%
  %STYLES%
</head>
<body></body>
</html>
