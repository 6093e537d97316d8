"""Starts the built server, and calls it as the page would."""
import http.cookiejar
import json
import os
import socket
import subprocess
import time
import urllib.request
from contextlib import contextmanager
from decimal import Decimal

port = int(os.environ["PORT"])
site = f"http://127.0.0.1:{port}"
password = "speckled-sussex-42"


class Client:
    def __init__(self):
        self.cookies = http.cookiejar.CookieJar()
        self.opener = urllib.request.build_opener(
            urllib.request.ProxyHandler({}), urllib.request.HTTPCookieProcessor(self.cookies)
        )

    def call(self, export, **arguments):
        request = urllib.request.Request(
            f"{site}/_calls/{export}",
            json.dumps(arguments, default=float).encode(),
            {"content-type": "application/json"},
        )
        return json.load(self.opener.open(request, timeout=30), parse_float=Decimal)


def wait_for(what, condition):
    """Returns the condition's first true value."""
    deadline = time.monotonic() + 30
    while time.monotonic() < deadline:
        if value := condition():
            return value
        time.sleep(0.05)
    raise TimeoutError(f"gave up waiting for {what}")


def is_listening():
    with socket.socket() as attempt:
        return attempt.connect_ex(("127.0.0.1", port)) == 0


@contextmanager
def keeper_signed_in(data, log=None):
    """Gives the keeper's client, and kills the server afterward. Mail is printed in the log."""
    email = "keeper@example.com"
    settings = {"DATA": data, "ADMIN_EMAIL": email, "ADMIN_PASSWORD": password, "SMTP": "log"}
    server = subprocess.Popen(
        [os.environ["PROGRAM"]], env=os.environ | settings, stdout=log, stderr=log
    )
    try:
        wait_for("the server", is_listening)
        keeper = Client()
        keeper.call("account/sign_in", email=email, password=password)
        yield keeper
    finally:
        server.kill()
        server.wait()
