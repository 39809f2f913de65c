#!/usr/bin/env python3
"""Fills the built server with every screen number and 300 twelve-color jobs, and reads the board.
Then a rush job has a later job's screen moved to it, and screens are marked from the long lists.

The screens all have one mesh, which is the most work for the matching.
"""
import json
import os
import subprocess
import tempfile
import time
import urllib.error
import urllib.request

URL = os.environ["URL"]
LOGIN = {"email": "manager@example.com", "password": "a-long-password"}
browser = urllib.request.build_opener(
    urllib.request.ProxyHandler({}), urllib.request.HTTPCookieProcessor()
)


def call(name, **arguments):
    headers = {"content-type": "application/json", "origin": URL}
    request = urllib.request.Request(f"{URL}/_calls/{name}", json.dumps(arguments).encode(), headers)
    with browser.open(request, timeout=30) as reply:
        return json.load(reply)


def wait_for_server():
    for _ in range(300):
        try:
            return browser.open(f"{URL}/healthz", timeout=5).close()
        except OSError:
            time.sleep(0.1)
    raise SystemExit("The server didn't start.")


def fill_shop():
    for first in range(1, 10_000, 100):
        stage = "clean" if first <= 2_000 else "finished"
        count = min(100, 10_000 - first)
        call("screens/add", batch={"first": first, "count": count, "mesh": 156, "stage": stage})

    inks = [{"id": i, "name": "i" * 40, "mesh": 156} for i in range(12)]
    order = {"name": "n" * 80, "date": "2027-03-02", "inks": inks, "notes": "x" * 1_000}
    for _ in range(300):
        call("jobs/add", order=order)


def check_board():
    started = time.monotonic()
    board = call("board/overview")
    [shortfall] = board["shortfalls"]
    print(f"The board took {time.monotonic() - started:.2f} s.")
    assert (shortfall["needed"], shortfall["on_hand"]) == (3_600, 2_000)
    assert [color["screen"]["number"] for color in shortfall["to_wash"]] == list(range(2_001, 3_601))
    assert len(call("screens/list")["screens"]) == 9_999

    # A job's page and a screen's look ahead with the same schedule as the board.
    schedule = board["schedule"]
    assert [booking["screen"] for booking in schedule["bookings"]] == list(range(1, 3_601))
    assert call("board/one_job", number=1_300)["open"][1] == schedule
    assert call("screens/one", number=9_999)["schedule"] == schedule


def check_move():
    # Every clean screen is taken for the color that it's offered to.
    colors = [color for card in call("board/overview")["cards"] for color in card["colors"]]
    for color in colors[:2_000]:
        call("takes/take_screen", seen=color["screen"]["version"], slot=color["slot"])

    inks = [{"id": 0, "name": "i" * 40, "mesh": 156}]
    rush = call("jobs/add", order={"name": "r" * 80, "date": "2027-03-01", "inks": inks})
    before = call("screens/list")["screens"]
    started = time.monotonic()
    call("moves/move_screen", seen=before[1_999]["version"], slot={"job": rush, "ink": 0})
    print(f"The move took {time.monotonic() - started:.3f} s.")
    after = call("screens/list")["screens"]
    changed = [new["number"] for old, new in zip(before, after) if old["version"] != new["version"]]
    assert changed == [2_000]
    assert (after[1_999]["purpose"]["job"], after[1_999]["purpose"]["date"]) == (rush, "2027-03-01")


def shown_in(progress):
    cards = call("board/overview")["cards"]
    return [
        {
            "number": color["screen"]["number"],
            "taken_for": color["slot"] if color["screen"]["is_taken"] else None,
            "revision": color["screen"]["version"]["revision"],
        }
        for card in cards
        for color in card["colors"]
        if color["progress"] == progress
    ]


def version_of(row):
    return {"number": row["number"], "revision": row["revision"]}


def check_lists():
    to_coat, to_wash = shown_in("to_coat"), shown_in("to_wash")
    assert (len(to_coat), len(to_wash)) == (2_000, 1_601)
    for name, shown in [("coat", to_coat), ("wash", to_wash)]:
        started = time.monotonic()
        call("list_marks/mark_listed", seen=version_of(shown[0]), list=name, shown=shown)
        print(f"A press in the {name} list took {time.monotonic() - started:.2f} s.")

    # The last screen of each list strays, which stops a press on any other.
    call("marks/mark", seen=version_of(to_coat[-1]), step="put_back")
    call("holds/place", seen=version_of(to_wash[-1]), reason="May")
    for name, shown in [("coat", to_coat), ("wash", to_wash)]:
        try:
            call("list_marks/mark_listed", seen=version_of(shown[1]), list=name, shown=shown)
        except urllib.error.HTTPError as refusal:
            assert refusal.code == 400 and b"this list has changed" in refusal.read()
        else:
            raise SystemExit(f"A press in the {name} list wasn't stopped.")


with tempfile.TemporaryDirectory() as folder:
    settings = {
        "ADMIN_EMAIL": LOGIN["email"],
        "ADMIN_PASSWORD": LOGIN["password"],
        "DATA": f"{folder}/data",
    }
    with subprocess.Popen([os.environ["PROGRAM"]], env=os.environ | settings) as server:
        try:
            wait_for_server()
            call("account/sign_in", **LOGIN)
            fill_shop()
            check_board()
            check_move()
            check_lists()
        finally:
            server.terminate()
