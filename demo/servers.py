"""A bookshop on port 8001 and its careless rewrite on port 8002. Both stop after ten minutes."""
import json
import threading
import time
import uuid
from http.server import BaseHTTPRequestHandler, ThreadingHTTPServer

BOOKS = [
    {"id": 1, "name": "Middlemarch", "price": 12.5, "tags": ["novel", "classic", "novel"]},
    {"id": 2, "name": "Emma", "price": 8, "tags": ["novel"]},
]


def rewritten(book):
    tags = sorted(set(book["tags"]))
    return {"id": book["id"], "title": book["name"], "price": str(book["price"]), "tags": tags}


def answer(path, is_new):
    books = [rewritten(book) if is_new else book for book in BOOKS]
    if path in ("/books/1", "/books/2"):
        return 200, {"book": books[int(path[-1]) - 1]}
    if path == "/health":
        return 200, {"ok": True, "version": 2 if is_new else 1}
    return 500 if is_new else 404, {"error": "no such page"}


def start_server(port, is_new):
    class Handler(BaseHTTPRequestHandler):
        def do_GET(self):
            status, content = answer(self.path, is_new)
            body = json.dumps({**content, "trace": str(uuid.uuid4())}).encode()
            self.send_response_only(status)
            self.send_header("Content-Type", "application/json")
            self.send_header("Content-Length", len(body))
            self.end_headers()
            self.wfile.write(body)

    server = ThreadingHTTPServer(("127.0.0.1", port), Handler)
    threading.Thread(target=server.serve_forever, daemon=True).start()


start_server(8001, is_new=False)
start_server(8002, is_new=True)
time.sleep(600)
