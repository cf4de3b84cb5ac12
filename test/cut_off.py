#!/usr/bin/env python3
# Runs the built program, $PROGRAM, against responses whose bodies break off, over a real socket.
import time

import harness

# What the service does at each try, as functions of its handler. The last goes for later tries too.
tries = []
seen_at = []


class Handler(harness.Handler):
    def do_GET(self):
        respond = tries[min(len(seen_at), len(tries) - 1)]
        seen_at.append(time.monotonic())
        respond(self)


def whole(handler):
    handler.send(200, b'{"x": 1}', headers=[("Retry-After", "1")])


def cut_off(status):
    return lambda handler: handler.send(status, b"oops", 100, [("Retry-After", "1")])


def stall(status, length=None):
    def respond(handler):
        if status:
            handler.send(status, b"{}", length)
        time.sleep(2)

    return respond


def check(contract, responses, exit_code, try_count, *options):
    tries[:] = responses
    seen_at.clear()
    code, report = harness.run(contract, *options)
    assert (code, len(seen_at)) == (exit_code, try_count), (code, seen_at, report)
    return report


harness.serve(Handler)

typed = "route a GET /a { body { x: int } }"
report = check(typed, [cut_off(200), whole], 0, 2)
assert report.endswith("4 kept, 0 broken, 0 untested (1 request)\n")

check(typed, [cut_off(429), whole], 0, 2)
assert seen_at[1] - seen_at[0] >= 1

for status in [302, 201, 206, 500]:
    report = check(typed, [cut_off(status), whole], 1, 1)
    assert f"broken    the status is 200\n            GET /a: the status is {status}\n" in report

# The first try gets a 200 and stalls in its body, and the later ones get nothing, a 429 or a 500.
first = stall(200, length=10)
no_body, any_body = "route a GET /a {}", "route a GET /a { body any }"
for later in [stall(None), stall(429)]:
    assert "No whole answer" not in check(no_body, [first, later], 0, 3, "--timeout", "1s")

    report = check(any_body, [first, later], 3, 3, "--timeout", "1s")
    assert "kept      the status is 200" in report and "1 kept, 0 broken, 2 untested" in report
    assert "No whole answer came for:\n  GET /a: responded with 200" in report

report = check(any_body, [first, stall(500)], 1, 2, "--timeout", "1s")
assert "GET /a: the status is 500\n" in report
