<!doctype html>
<html lang="en">
<head>
  <meta charset="utf-8">
  <meta name="viewport" content="width=device-width, initial-scale=1">
  <title>One Egg, Forty Fungi</title>
  <meta name="description" content="Identify an invented fungus before it hatches. Every test uses up or spoils part of the only specimen.">
  %SCRIPTS%
  %STYLES%
</head>
<body></body>
</html>
