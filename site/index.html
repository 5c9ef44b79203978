<!doctype html>
<html lang="en" class="dark">
<head>
  <meta charset="utf-8">
  <meta name="viewport" content="width=device-width, initial-scale=1">
  <meta name="theme-color" content="#11132a">
  <meta name="description" content="A one-thumb night log for parents of twins: sleep, feeds, bottle clocks and a briefing for whoever wakes next.">
  <link rel="icon" href="/icon.svg">
  <title>Twins Night Handover</title>
  %SCRIPTS%
  %STYLES%
</head>
<body></body>
</html>
