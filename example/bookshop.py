"""A small service to try bookshop.contract on: bookshop.py PORT [--drifted]"""
import http.server
import json
import sys


def pages(drifted=False):
    books = [
        {"id": 2, "title": "Emma", "published": "1815-12-23", "author_id": "austen"},
        {"id": 3, "title": "Middlemarch", "published": None, "author_id": "eliot"},
        {"id": 1, "title": "Persuasion", "published": "1817-12-20", "author_id": "austen"},
    ]
    result = {
        "/books": {"items": books, "total": len(books)},
        "/authors/austen": {"name": "Jane Austen", "book_ids": [1, 2]},
        "/authors/eliot": {"name": "George Eliot", "book_ids": [3]},
    }
    for book in books:
        result[f"/books/{book['id']}"] = dict(book)

    if drifted:
        del result["/books/3"]["published"]
        result["/authors/austen"]["book_ids"] = [2]

    return result


def handler(answers):
    class Handler(http.server.BaseHTTPRequestHandler):
        protocol_version = "HTTP/1.1"
        disable_nagle_algorithm = True

        def do_GET(self):
            body = json.dumps(answers.get(self.path, {"error": "not found"})).encode()
            self.send_response(200 if self.path in answers else 404)
            self.send_header("Content-Type", "application/json")
            self.send_header("Content-Length", str(len(body)))
            self.end_headers()
            self.wfile.write(body)

        def log_message(self, *_):
            pass

    return Handler


if __name__ == "__main__":
    address = ("127.0.0.1", int(sys.argv[1]))
    http.server.ThreadingHTTPServer(address, handler(pages("--drifted" in sys.argv))).serve_forever()
