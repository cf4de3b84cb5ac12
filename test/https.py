#!/usr/bin/env python3
# Runs the built program, $PROGRAM, against bodies that end with their connection. The https service
# closes without TLS's close_notify.
import os
import pathlib
import shutil
import ssl
import subprocess
import sys

import harness

if not shutil.which("openssl"):
    pathlib.Path(os.environ["SKIP_FILE"]).write_text("it needs openssl to make a certificate")
    sys.exit()

answer = {}
seen = []


class Handler(harness.Handler):
    def do_GET(self):
        seen.append(self.path)
        self.wfile.write(answer["head"].encode() + b"\r\n\r\n" + answer["body"])


def make_certificate(name, *options):
    command = ["openssl", "req", "-x509", "-newkey", "rsa:2048", "-nodes", "-subj", f"/CN={name}"]
    command += ["-keyout", f"{name}.key", "-out", f"{name}.pem", *options]
    subprocess.run(command, check=True, capture_output=True)


make_certificate("authority")
make_certificate(
    "service", "-CA", "authority.pem", "-CAkey", "authority.key",
    "-addext", "basicConstraints=CA:FALSE", "-addext", "subjectAltName=IP:127.0.0.1",
)
context = ssl.SSLContext(ssl.PROTOCOL_TLS_SERVER)
context.load_cert_chain("service.pem", "service.key")
os.environ["SSL_CERT_FILE"] = os.path.abspath("authority.pem")

ports = {"http": harness.PORT, "https": harness.PORT + 1}
harness.serve(Handler, ports["http"])
harness.serve(Handler, ports["https"], tls=context)


# Returns the exit code, the number of tries and the report.
def check(scheme, body, status=200, head="HTTP/1.0 {} X"):
    answer.update(head=head.format(status), body=body)
    seen.clear()
    contract = "route a GET /a { status %d body { x: int } }" % status
    code, report = harness.run(contract, url=f"{scheme}://127.0.0.1:{ports[scheme]}")
    return code, len(seen), report


for status in [200, 404]:
    code, tries, report = check("https", b'{"x":"bad"}', status)
    assert (code, tries) == (1, 1) and "broken    $.x is int\n" in report, report

    code, tries, report = check("https", b'{"x":1}', status)
    assert (code, tries) == (0, 1) and "\n4 kept, 0 broken, 0 untested" in report, report

    for body in [b'{"x":', b""]:
        code, tries, report = check("https", body, status)
        assert code == 3 and f"kept      the status is {status}" in report, report
        assert "No whole answer came for:\n  GET /a: " in report, report

# Wherever a body stops, and whatever its status is, the scheme makes no difference.
for head in ["HTTP/1.0 {} X", "HTTP/1.1 {} X\r\nConnection: close"]:
    for status in [200, 302, 404]:
        for body in [b'{"x":1}}'[:size] for size in range(9)] + [b"12", b"<p>"]:
            plain, secure = (check(scheme, body, status, head) for scheme in ports)
            assert plain == secure, (head, status, body, plain, secure)
