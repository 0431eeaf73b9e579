<!doctype html>
<html lang="en">
<head>
  <meta charset="utf-8">
  <meta name="viewport" content="width=device-width, initial-scale=1">
  <title>Bookmark Folder Tidier</title>
  <meta name="description" content="Merge bookmark folders, find duplicate links and give strays a home, all in your browser.">
  %SCRIPTS%
  %STYLES%
</head>
<body></body>
</html>
