<!doctype html>
<html lang="en">
<head>
  <meta charset="utf-8">
  <meta name="viewport" content="width=device-width, initial-scale=1">
  <title>Recipes by Their Proportions</title>
  <meta name="description" content="Search banana breads by their ratios of sugar, fat and water to flour.">
  %SCRIPTS%
  %STYLES%
</head>
<body></body>
</html>
