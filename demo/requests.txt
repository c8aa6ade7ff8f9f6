GET /health
GET /books/1
GET /books/2
GET /books/99
