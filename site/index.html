<!doctype html>
<html lang="en">
<head>
  <meta charset="utf-8">
  <meta name="viewport" content="width=device-width, initial-scale=1">
  <title>Iceboat Fleet Promotions</title>
  <meta name="description" content="A regatta board for an iceboat club that races in gold, silver and bronze fleets.">
  <link rel="icon" href="/icon.svg" type="image/svg+xml">
  %SCRIPTS%
  %STYLES%
</head>
<body></body>
</html>
