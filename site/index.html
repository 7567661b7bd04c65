<!doctype html>
<html lang="en">
<head>
  <meta charset="utf-8">
  <meta name="viewport" content="width=device-width, initial-scale=1">
  <title>Uptime History Ruler</title>
  <meta name="description" content="Turn service checks into outages, availability and a downtime budget.">
  %SCRIPTS%
  %STYLES%
</head>
<body></body>
</html>
