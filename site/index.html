<!doctype html>
<html lang="en">
<head>
  <meta charset="utf-8">
  <meta name="viewport" content="width=device-width, initial-scale=1">
  <title>The Habit Orchard</title>
  <meta name="description" content="A habit tracker that grows a peach tree from each habit's history.">
  %SCRIPTS%
  %STYLES%
</head>
<body></body>
</html>
