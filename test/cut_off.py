#!/usr/bin/env python3
# Runs the built program, $PROGRAM, against responses whose bodies break off, over a real socket.
import http.server
import os
import pathlib
import subprocess
import threading
import time

first_try = {}
later_tries = {}
seen_at = []


class Handler(http.server.BaseHTTPRequestHandler):
    def do_GET(self):
        seen_at.append(time.monotonic())
        is_first = len(seen_at) == 1
        if self.path == "/h":
            return self.stall(is_first)

        self.send_response(first_try["status"] if is_first else 200)
        self.send_header("Content-Length", "100" if is_first else "8")
        self.send_header("Retry-After", "1")
        self.end_headers()
        self.wfile.write(b"oops" if is_first else b'{"x": 1}')

    def stall(self, is_first):
        status = 200 if is_first else later_tries["status"]
        if status:
            self.send_response(status)
            self.send_header("Content-Length", "10" if is_first else "2")
            self.end_headers()
            self.wfile.write(b"{}")
        time.sleep(2)

    def log_message(self, *_):
        pass


server = http.server.ThreadingHTTPServer(("127.0.0.1", int(os.environ["PORT"])), Handler)
threading.Thread(target=server.serve_forever, daemon=True).start()
contract = pathlib.Path("a.contract")
contract.write_text("route a GET /a { body { x: int } }")


def check(status, exit_code, try_count, *options):
    first_try["status"] = status
    seen_at.clear()
    command = [os.environ["PROGRAM"], *options, contract, os.environ["URL"]]
    run = subprocess.run(command, capture_output=True, text=True, timeout=60)
    assert (run.returncode, run.stderr, len(seen_at)) == (exit_code, "", try_count), run
    return run.stdout


assert check(200, 0, 2).endswith("4 kept, 0 broken, 0 untested (1 request)\n")

check(429, 0, 2)
assert seen_at[1] - seen_at[0] >= 1

for status in [302, 201, 206, 500]:
    report = check(status, 1, 1)
    assert f"broken    the status is 200\n            GET /a: the status is {status}\n" in report

# The first try gets a 200 and stalls, and the later ones get nothing or a 429.
for later_tries["status"] in [None, 429]:
    contract.write_text("route h GET /h {}")
    assert "No whole answer" not in check(200, 0, 3, "--timeout", "1s")

    contract.write_text("route h GET /h { body any }")
    report = check(200, 3, 3, "--timeout", "1s")
    assert "kept      the status is 200" in report and "1 kept, 0 broken, 2 untested" in report
    assert "No whole answer came for:\n  GET /h: responded with 200" in report

later_tries["status"] = 500
assert "GET /h: the status is 500\n" in check(200, 1, 2, "--timeout", "1s")
