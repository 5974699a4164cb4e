<!doctype html>
<html lang="en">
<head>
  <meta charset="utf-8">
  <meta name="viewport" content="width=device-width, initial-scale=1">
  <title>Rigging the Right Tow</title>
  <meta name="description" content="Rig a tow for a stranded vehicle, and see why each choice rules others out.">
  %SCRIPTS%
  %STYLES%
</head>
<body></body>
</html>
