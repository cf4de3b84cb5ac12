#!/usr/bin/env python3
# Runs the built program, $PROGRAM, against responses whose bodies break off, over a real socket.
import http.server
import os
import pathlib
import subprocess
import threading
import time

first_try = {}
seen_at = []


class Handler(http.server.BaseHTTPRequestHandler):
    def do_GET(self):
        seen_at.append(time.monotonic())
        is_first = len(seen_at) == 1
        self.send_response(first_try["status"] if is_first else 200)
        self.send_header("Content-Length", "100" if is_first else "8")
        self.send_header("Retry-After", "1")
        self.end_headers()
        self.wfile.write(b"oops" if is_first else b'{"x": 1}')

    def log_message(self, *_):
        pass


server = http.server.HTTPServer(("127.0.0.1", int(os.environ["PORT"])), Handler)
threading.Thread(target=server.serve_forever, daemon=True).start()
contract = pathlib.Path("a.contract")
contract.write_text("route a GET /a { body { x: int } }")


def check(status, exit_code, try_count):
    first_try["status"] = status
    seen_at.clear()
    command = [os.environ["PROGRAM"], contract, os.environ["URL"]]
    run = subprocess.run(command, capture_output=True, text=True, timeout=60)
    assert (run.returncode, run.stderr, len(seen_at)) == (exit_code, "", try_count), run
    return run.stdout


assert check(200, 0, 2).endswith("4 kept, 0 broken, 0 untested (1 request)\n")

check(429, 0, 2)
assert seen_at[1] - seen_at[0] >= 1

for status in [302, 201, 206, 500]:
    report = check(status, 1, 1)
    assert f"broken    the status is 200\n            GET /a: the status is {status}\n" in report
