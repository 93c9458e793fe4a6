<!doctype html>
<html lang="en">
<head>
  <meta charset="utf-8">
  <meta name="viewport" content="width=device-width, initial-scale=1">
  <title>The Glowworm Ceiling</title>
  <meta name="description" content="Keep a cave of glowworms, and grow a living star map.">
  <meta name="theme-color" content="#03060d">
  <link rel="icon" href="/icon.svg">
  %SCRIPTS%
  %STYLES%
</head>
<body></body>
</html>
