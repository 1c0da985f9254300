<!doctype html>
<html lang="en">
<head>
  <meta charset="utf-8">
  <meta name="viewport" content="width=device-width, initial-scale=1">
  <meta name="description" content="A hexagonal sum puzzle in which a fully swollen ant blocks the tunnel.">
  <meta name="theme-color" content="#3b2450">
  <link rel="icon" href="./icon.svg" type="image/svg+xml">
  <title>Honeypot Tunnels</title>
  %SCRIPTS%
  %STYLES%
</head>
<body></body>
</html>
