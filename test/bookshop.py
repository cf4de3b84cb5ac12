#!/usr/bin/env python3
# Runs the built program, $PROGRAM, against the example's service over a real socket.
import os
import pathlib
import sys

import harness

example = pathlib.Path(__file__).resolve().parent.parent / "example"
sys.path.insert(0, str(example))
import bookshop

answers = {}
harness.serve(bookshop.handler(answers))
shop = (example / "bookshop.contract").read_text()


def check(pages, exit_code, summary, contract=shop):
    answers.clear()
    answers.update(pages)
    return harness.run_timed(contract, exit_code, summary)


check(bookshop.pages(), 0, "31 kept, 0 broken, 3 untested (7 requests)")

report = check(bookshop.pages(drifted=True), 1, "28 kept, 3 broken, 3 untested (7 requests)")
assert "$.items[1].published is null, but in GET /books/3, $.published is absent\n" in report

# A large service: one author wrote every book, and only the last detail is wrong.
count = int(os.environ.get("BOOK_COUNT", 20_000))
books = [
    {"id": n + 1, "title": f"{n // 2:07}", "subtitle": "", "published": "2000-01-01", "author_id": "a"}
    for n in range(count)
]
pages = {f"/books/{book['id']}": book for book in books}
pages["/books"] = {"items": books, "total": count}
pages["/authors/a"] = {"name": "A", "book_ids": [book["id"] for book in books]}
pages[f"/books/{count}"] = {**books[-1], "subtitle": "x"}
report = check(pages, 1, f"33 kept, 1 broken, 0 untested ({count + 3:,} requests)")
assert f"$.items[{count - 1}].subtitle is an empty text, but in GET /books/{count}, " in report

# Each of those books has to agree with each one in its author's listing, sound or not.
by_author = """
    route books GET /books {
      body list of { author_id: text }
      link $[*] to by_author(id: @.author_id) { @.author_id = by_author[*].author_id }
    }
    route by_author GET /books?author={id} { body list of { author_id: text } }
    """
pages = {"/books": books, "/books?author=a": books}
check(pages, 0, "12 kept, 0 broken, 0 untested (2 requests)", by_author)
pages["/books?author=a"] = [{"author_id": str(n)} for n in range(count)]
check(pages, 1, "11 kept, 1 broken, 0 untested (2 requests)", by_author)

# Nor is every pair compared when the books differ among themselves, and all link to one listing.
same_ids = """
    route books GET /books { body list of { id: int } link $[*] to other { @.id = other[*].id } }
    route other GET /other { body list of { id: int } }
    """
check({"/books": books, "/other": books}, 1, "11 kept, 1 broken, 0 untested (2 requests)", same_ids)
