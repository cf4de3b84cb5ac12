#!/usr/bin/env python3
# Runs the built program, $PROGRAM, against the longest listings, over a real socket.
import json
import os
import urllib.parse

import harness

page_size = int(os.environ.get("PAGE_SIZE", 10))
spellings = ["", "/v1/feed", harness.URL + "/v1/feed"]
listing = {}
seen = []


class Handler(harness.Handler):
    protocol_version = "HTTP/1.1"
    disable_nagle_algorithm = True

    def do_GET(self):
        seen.append(self.path)
        query = urllib.parse.parse_qs(urllib.parse.urlsplit(self.path).query)
        start, total = int(query.get("at", ["0"])[0]), listing["pages"] * page_size
        end = min(start + page_size, total)
        data = [{"id": n, "shop": "a"} for n in range(start, end)]
        page = {"data": data, "total": total, "next": end if end < total else None}
        page["link"] = spellings[len(seen) % 3] + f"?from=b%26c+[d]&at={end}" if end < total else None
        self.send(200, json.dumps(page).encode())


harness.serve(Handler)


def check(field, form, pages, exit_code, summary):
    # Every item links back to the whole listing, which mustn't be gone through for each.
    contract = """
        route feed GET /feed {
          body { data: list of { id: int, shop: text }, total: int, %s }
          pages $.data %s
          sorted $.data by @.id
          unique $.data by @.id
          count $.data = $.total
          link $.data[*] to feed { @.id in feed.data[*].id  @.shop = feed.data[*].shop }
        }
        """ % (field, form)
    listing["pages"] = pages
    seen.clear()
    summary += " (10,000 requests)"
    report = harness.run_timed(contract, exit_code, summary, harness.URL + "/v1")
    assert len(seen) == len(set(seen)) == 10_000
    return report


cursor, link = "next: nullable int", "link: nullable text"
check(cursor, "by at as offset", 9_999, 0, "16 kept, 0 broken, 0 untested")

check(link, "through $.link", 10_000, 0, "16 kept, 0 broken, 0 untested")
assert seen == ["/v1/feed"] + [f"/v1/feed?from=b%26c+[d]&at={n * page_size}" for n in range(1, 10_000)]

for field, form in [(cursor, "by at = $.next"), (link, "through $.link")]:
    report = check(field, form, 10**9, 3, "14 kept, 0 broken, 2 untested")
    assert "\nfeed: 1 address left out, as a listing went on after 10,000 pages\n" in report
