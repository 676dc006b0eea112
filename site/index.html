<!doctype html>
<html lang="en">
<head>
  <meta charset="utf-8">
  <meta name="viewport" content="width=device-width, initial-scale=1">
  <title>Invented World Climate</title>
  <meta name="description" content="Paint a storyteller's map, see its rain and landscapes, and find a reason for the desert that your story needs.">
  %SCRIPTS%
  %STYLES%
</head>
<body></body>
</html>
