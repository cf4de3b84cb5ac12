"""What the scripts beside this file share: serving on this machine, and running the program."""
import http.server
import os
import pathlib
import subprocess
import threading
import time

PORT = int(os.environ["PORT"])
URL = os.environ["URL"]


class Handler(http.server.BaseHTTPRequestHandler):
    def send(self, status, body, length=None, headers=()):
        """A `length` that's more than the body's makes it break off."""
        self.send_response(status)
        self.send_header("Content-Length", str(length or len(body)))
        for name, value in headers:
            self.send_header(name, value)
        self.end_headers()
        self.wfile.write(body)

    def log_message(self, *_):
        pass


def serve(handler, port=PORT, tls=None):
    """Answers requests until the script ends."""
    server = http.server.ThreadingHTTPServer(("127.0.0.1", port), handler)
    if tls:
        server.socket = tls.wrap_socket(server.socket, server_side=True)
    threading.Thread(target=server.serve_forever, daemon=True).start()


def run(contract, *options, url=URL, timeout=60):
    """Runs $PROGRAM on a contract's text, and returns its exit code and its report."""
    path = pathlib.Path("test.contract")
    path.write_text(contract)
    command = [os.environ["PROGRAM"], *options, path, url]
    result = subprocess.run(command, capture_output=True, text=True, timeout=timeout)
    assert result.stderr == "", result
    return result.returncode, result.stdout


def run_timed(contract, exit_code, summary, url=URL):
    """Returns the report of a run that may be long, and has to end with this code and summary."""
    started = time.monotonic()
    code, report = run(contract, url=url, timeout=300)
    print(f"{summary} took {time.monotonic() - started:.1f} s")
    assert code == exit_code and report.endswith(summary + "\n"), (code, report)
    return report
