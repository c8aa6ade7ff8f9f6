rename body.book.name to title
unordered body.book.tags

on /health
ignore body.version
