"""Starts the built server on an empty folder, and calls it as the page would."""
import contextlib
import http.client
import json
import os
import subprocess
import tempfile
import time
import uuid


class Client:
    def __init__(self):
        self.connection = http.client.HTTPConnection("127.0.0.1", int(os.environ["PORT"]), timeout=30)
        self.cookie = ""
        for _ in range(300):
            try:
                return self.connection.connect()
            except ConnectionRefusedError:
                time.sleep(0.1)
        raise SystemExit("The server didn't start.")

    def call(self, export, **arguments):
        headers = {"Content-Type": "application/json", "Cookie": self.cookie, "Idempotency-Key": str(uuid.uuid4())}
        self.connection.request("POST", f"/_calls/{export}", json.dumps(arguments), headers)
        reply = self.connection.getresponse()
        body = reply.read()
        assert reply.status in (200, 204), (export, reply.status, body)
        if cookies := reply.headers.get_all("Set-Cookie"):
            self.cookie = "; ".join(cookie.split(";")[0] for cookie in cookies)
        return json.loads(body or "null")

    def timed(self, export, **arguments):
        start = time.monotonic()
        result = self.call(export, **arguments)
        print(f"{export}: {(time.monotonic() - start) * 1000:.0f} ms, {len(json.dumps(result)) // 1000} KB")
        return result


@contextlib.contextmanager
def signed_in_lead():
    with tempfile.TemporaryDirectory() as folder:
        settings = {"DATA": f"{folder}/data", "ADMIN_EMAIL": "lead@example.com", "ADMIN_PASSWORD": "a-long-password"}
        server = subprocess.Popen([os.environ["PROGRAM"]], env=os.environ | settings, stderr=subprocess.DEVNULL)
        try:
            lead = Client()
            lead.call("account/sign_in", email="lead@example.com", password="a-long-password")
            yield lead
        finally:
            server.kill()
            server.wait()
