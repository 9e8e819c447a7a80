<!doctype html>
<html lang="en" class="dark">
<head>
  <meta charset="utf-8">
  <meta name="viewport" content="width=device-width, initial-scale=1">
  <title>Warblers on a Ship's Line</title>
  <meta name="description" content="Pluck a slack line crowded with tired songbirds, who hold their heads still and leave only when they must.">
  %SCRIPTS%
  %STYLES%
</head>
<body></body>
</html>
