#!/usr/bin/env python3
"""Deals to 500 households through the built server, and reads the week, the money and
the own numbers back after a kill."""
import http.cookiejar
import json
import os
import socket
import subprocess
import tempfile
import time
import urllib.error
import urllib.request
from contextlib import contextmanager
from decimal import Decimal

port = int(os.environ["PORT"])
browser = urllib.request.build_opener(
    urllib.request.ProxyHandler({}), urllib.request.HTTPCookieProcessor(http.cookiejar.CookieJar())
)


def call(export, **arguments):
    request = urllib.request.Request(
        f"http://127.0.0.1:{port}/_calls/{export}",
        json.dumps(arguments, default=float).encode(),
        {"content-type": "application/json"},
    )
    return json.load(browser.open(request, timeout=30), parse_float=Decimal)


def give_own_number(id, monday, number):
    was = {"own_number": None, "is_skipped": False}
    change = {"was": was, "now": was | {"own_number": number}}
    call("households/set_own_number", id=id, monday=monday, change=change)


def wait_until_listening():
    for _ in range(300):
        with socket.socket() as attempt:
            if attempt.connect_ex(("127.0.0.1", port)) == 0:
                return
        time.sleep(0.1)
    raise TimeoutError("the server didn't start")


@contextmanager
def keeper_signed_in(data):
    email, password = "keeper@example.com", "speckled-sussex-42"
    settings = {"DATA": data, "ADMIN_EMAIL": email, "ADMIN_PASSWORD": password}
    server = subprocess.Popen([os.environ["PROGRAM"]], env=os.environ | settings)
    try:
        wait_until_listening()
        call("account/sign_in", email=email, password=password)
        yield
    finally:
        server.kill()
        server.wait()


with tempfile.TemporaryDirectory() as data:
    with keeper_signed_in(data):
        for number in range(500):
            call("roster/add", name=f"House {number}".ljust(60, "."), cartons=12)
        flock = call("flock/details")
        call("flock/update", change={"was": flock, "now": flock | {"price": 999.99}})
        sheet = call("round/sheet")
        call("round/confirm", seen=sheet, on_hand=1200)
        for request in sheet["line"][:100]:
            call("ledger/pay_off", id=request["id"], shown=2999.97)
        for request in sheet["line"][400:]:
            entry = {"kind": "payment", "amount": 9999.99, "note": "x" * 100}
            call("ledger/record", id=request["id"], entry=entry)

        first_id = sheet["line"][0]["id"]
        mondays = [week["monday"] for week in call("overview/of", id=first_id)["planned"]]

        # The page wouldn't send these.
        for number in [0, 13, -1, 2.5]:
            try:
                give_own_number(first_id, mondays[0], number)
                raise AssertionError(f"{number} was accepted")
            except urllib.error.HTTPError as refusal:
                assert refusal.code == 400

        for request in sheet["line"]:
            for ahead, monday in enumerate(mondays):
                give_own_number(request["id"], monday, 1 + (request["number"] + ahead) % 12)

    with keeper_signed_in(data):
        parcels = call("history/week_of", monday=sheet["monday"])["parcels"]
        assert [parcel["got"] for parcel in parcels] == [3] * 200 + [2] * 300
        line = call("round/sheet")["line"]
        assert line[0]["number"] == 200
        assert all(request["asked"] == 1 + request["number"] % 12 for request in line)
        planned = call("overview/of", id=first_id)["planned"]
        assert [week["asked"] for week in planned] == list(range(1, 13))
        money = call("balances/list")
        assert [household["number"] for household in money["households"]] == list(range(100, 500))
        assert (money["owed"], money["in_credit"]) == (699_993, 800_001)
