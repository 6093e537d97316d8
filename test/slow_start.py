#!/usr/bin/env python3
"""Opens the built page on a phone whose scripts are slow to come. Only a built server can draw a
screen ahead of its script, so a scene wouldn't show this."""
import re
import tempfile
import time
from pathlib import Path

from helpers.built_server import Client, keeper_signed_in, password, wait_for
from helpers.chromium import Tab, chromium


def regular(name, cartons):
    """Returns the client of a new household on the round."""
    client, email = Client(), f"{name}@example.com"
    client.call("account/join", name=name, email=email, password=password, code=None)
    mail = rf'to "{email}".*\n.*mail: +(\S+)\n'
    code = wait_for("the code", lambda: re.search(mail, log_file.read_text()))[1]
    client.call("account/join", name=name, email=email, password=password, code=code)
    client.call("households/ask_to_join", name=name, cartons=cartons)
    listing = next(listing for listing in keeper.call("roster/list") if listing["name"] == name)
    keeper.call("roster/let_in", seen=listing)
    return client


def skip(tab):
    tab.press(".week > button")


def pause(tab):
    tab.type(".order [type=number]", "0")
    tab.press(".order button")


def check_first_try_counts(client, attempt):
    """She tries once, as soon as she's shown the weeks."""
    tab = Tab(browser, client, "/")
    time.sleep(3)
    is_early = tab.shown(".week > button")
    if is_early:
        attempt(tab)
    tab.let_scripts_come()
    if not is_early:
        wait_for("the weeks", lambda: tab.shown(".week > button"))
        attempt(tab)
    wait_for(
        f"the {attempt.__name__} to be saved",
        lambda: client.call("overview/mine")["planned"][0]["asked"] == 0,
    )
    tab.close()


def addresses(**holes):
    """Every screen's address, read from the source so that a new one is tried too."""
    files = sorted(Path(__file__).parent.parent.glob("site/src/*.stet"))
    found = [at for file in files for at in re.findall(r'\bat "(/[^"]*)"', file.read_text())]
    assert "/" in found
    return [address.format(**holes) for address in found + ["/no-such-screen"]]


def says_loading(tab):
    return "Loading" in tab.run("getComputedStyle(document.body, '::before').content")


def has_early_controls(client, address):
    """Whether anything can be pressed or typed in before the script is there to hear of it."""
    tab = Tab(browser, client, address)
    early = tab.shown("button, input, select, textarea")
    assert says_loading(tab)
    tab.let_scripts_come()
    wait_for(f"the screen at {address}", lambda: tab.shown("h1"))
    assert not says_loading(tab)
    tab.close()
    return bool(early)


with tempfile.TemporaryDirectory() as folder:
    log_file = Path(folder, "log")
    with (
        log_file.open("w") as log,
        keeper_signed_in(f"{folder}/data", log) as keeper,
        chromium() as browser,
    ):
        flock = keeper.call("flock/details")
        keeper.call("flock/update", change={"was": flock, "now": flock | {"price": 4.5}})
        ann, bo, cy = regular("ann", 3), regular("bo", 3), regular("cy", 1)
        check_first_try_counts(ann, skip)
        check_first_try_counts(bo, pause)

        sheet = keeper.call("round/sheet")
        keeper.call("round/confirm", seen=sheet, on_hand=20)
        pages = [client.call("overview/mine") for client in [ann, bo, cy]]
        assert [page["past"][0]["got"] for page in pages] == [0, 0, 1]
        assert [page["statement"]["balance"] for page in pages] == [0, 0, 4.5]

        people = {"visitor": Client(), "household": ann, "keeper": keeper}
        too_early = [
            (who, address)
            for who, client in people.items()
            for address in addresses(id=sheet["line"][0]["id"], monday=sheet["monday"])
            if has_early_controls(client, address)
        ]
        assert too_early == [], too_early
