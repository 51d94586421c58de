<!doctype html>
<html lang="en">
<head>
  <meta charset="utf-8">
  <meta name="viewport" content="width=device-width, initial-scale=1">
  <title>Engineering Branch Allotment</title>
  <meta name="description" content="Allot engineering college places by rank, preference and reserved category, round by round.">
  %SCRIPTS%
  %STYLES%
</head>
<body></body>
</html>
