#!/usr/bin/env python3
"""Deals to 500 households through the built server, and reads the week, the money and
the own numbers back after a kill."""
import tempfile
import urllib.error

from helpers.built_server import keeper_signed_in


def give_own_number(keeper, id, monday, number):
    was = {"own_number": None, "is_skipped": False}
    change = {"was": was, "now": was | {"own_number": number}}
    keeper.call("households/set_own_number", id=id, monday=monday, change=change)


with tempfile.TemporaryDirectory() as data:
    with keeper_signed_in(data) as keeper:
        for number in range(500):
            keeper.call("roster/add", name=f"House {number}".ljust(60, "."), cartons=12)
        flock = keeper.call("flock/details")
        keeper.call("flock/update", change={"was": flock, "now": flock | {"price": 999.99}})
        sheet = keeper.call("round/sheet")
        keeper.call("round/confirm", seen=sheet, on_hand=1200)
        for request in sheet["line"][:100]:
            keeper.call("ledger/pay_off", id=request["id"], shown=2999.97)
        for request in sheet["line"][400:]:
            entry = {"kind": "payment", "amount": 9999.99, "note": "x" * 100}
            keeper.call("ledger/record", id=request["id"], entry=entry)

        first_id = sheet["line"][0]["id"]
        mondays = [week["monday"] for week in keeper.call("overview/of", id=first_id)["planned"]]

        # The page wouldn't send these.
        for number in [0, 13, -1, 2.5]:
            try:
                give_own_number(keeper, first_id, mondays[0], number)
                raise AssertionError(f"{number} was accepted")
            except urllib.error.HTTPError as refusal:
                assert refusal.code == 400

        for request in sheet["line"]:
            for ahead, monday in enumerate(mondays):
                give_own_number(keeper, request["id"], monday, 1 + (request["number"] + ahead) % 12)

    with keeper_signed_in(data) as keeper:
        parcels = keeper.call("history/week_of", monday=sheet["monday"])["parcels"]
        assert [parcel["got"] for parcel in parcels] == [3] * 200 + [2] * 300
        line = keeper.call("round/sheet")["line"]
        assert line[0]["number"] == 200
        assert all(request["asked"] == 1 + request["number"] % 12 for request in line)
        first = keeper.call("overview/of", id=first_id)
        assert [week["asked"] for week in first["planned"]] == list(range(1, 13))
        assert len(first["statement"]["lines"]) == 2
        money = keeper.call("balances/list")
        assert [household["number"] for household in money["households"]] == list(range(100, 500))
        assert (money["owed"], money["in_credit"]) == (699_993, 800_001)
