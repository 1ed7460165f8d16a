<!doctype html>
<html lang="en">
<head>
  <meta charset="utf-8">
  <meta name="viewport" content="width=device-width, initial-scale=1">
  <title>The Groaning Coaster</title>
  <meta name="description" content="Lean on an old wooden roller coaster, and hear each joint creak.">
  %SCRIPTS%
  %STYLES%
</head>
<body></body>
</html>
