#!/usr/bin/env python3
"""Has latecomers rush for the spare slices of the largest orders, on the built server."""
import collections
import concurrent.futures
import contextlib
import json
import os
import re
import subprocess
import time
import timeit
import urllib.error
import urllib.request
import uuid
from decimal import Decimal

URL = os.environ["URL"]
ADMIN, PASSWORD = "admin@example.com", "a-long-test-password"
MENU = [f"{number:040}" for number in range(20)]
LATECOMERS = 12


class Browser:
    def __init__(self):
        self.opener = urllib.request.build_opener(
            urllib.request.ProxyHandler({}), urllib.request.HTTPCookieProcessor()
        )

    def call(self, path, **arguments):
        headers = {"Content-Type": "application/json", "Idempotency-Key": str(uuid.uuid4()), "Origin": URL}
        request = urllib.request.Request(f"{URL}/_calls/{path}", json.dumps(arguments).encode(), headers)
        return json.load(self.opener.open(request, timeout=30), parse_float=Decimal)

    def seconds_for(self, path, **arguments):
        """Gives the quickest of several tries, since the machine may be busy."""
        return min(timeit.repeat(lambda: self.call(path, **arguments), number=1, repeat=9))


def wait_for(attempt):
    for _ in range(600):
        with contextlib.suppress(OSError, IndexError):
            return attempt()
        time.sleep(0.05)
    raise SystemExit("The server took too long.")


@contextlib.contextmanager
def server():
    settings = {"ADMIN_EMAIL": ADMIN, "ADMIN_PASSWORD": PASSWORD, "SMTP": "log"}
    with open("server.log", "w") as log:
        process = subprocess.Popen([os.environ["PROGRAM"]], env=os.environ | settings, stdout=log, stderr=log)
    try:
        wait_for(lambda: admin.opener.open(f"{URL}/healthz", timeout=5))
        admin.call("account/sign_in", email=ADMIN, password=PASSWORD)
        yield
    finally:
        process.kill()
        process.wait()


def invite(number):
    member, email = Browser(), f"member{number}@example.com"
    admin.call("people/invite", name=f"{number:0100}", email=email, role="member")
    code = wait_for(lambda: re.findall(r"/reset#([\w.-]+)", open("server.log").read())[number])
    member.call("reset/set_password", code=code, password=PASSWORD)
    member.call("account/sign_in", email=email, password=PASSWORD)
    return member


def closed_order(slices_per_pizza, appetites):
    """Each appetite is a guest's slices. The guests take the toppings in turn."""
    setup = {"title": "Club night", "date": "2999-01-01", "toppings": MENU, "slices_per_pizza": slices_per_pizza}
    order_id = admin.call("organizing/start", typed=setup)
    for n, slices in enumerate(appetites):
        guest = {"name": "Gus", "choice": {"slices": slices, "toppings": [MENU[n % 20]]}}
        admin.call("answers/add_guest", order_id=order_id, guest=guest)

    admin.call("closing/close", seen=admin.call("orders/one", id=order_id)["summary"])
    return admin.call("orders/one", id=order_id)


def sides(order):
    return [(box["number"], box[half]) for box in order["boxes"] for half in ("left", "right")]


def tap(member, action, order, box_number, topping):
    try:
        member.call(f"latecomers/{action}", order_id=order["id"], box_number=box_number, topping=topping)
        return True
    except urllib.error.HTTPError as refusal:
        assert refusal.code == 400
        return False


def at_once(job):
    with concurrent.futures.ThreadPoolExecutor(LATECOMERS) as pool:
        return list(pool.map(job, range(LATECOMERS)))


def rush(order):
    """Everyone taps for every spare slice. Returns the box and topping of those that each one got."""
    spots = [(number, side["topping"]) for number, side in sides(order) for _ in range(side["spare"])]
    return at_once(lambda n: [spot for spot in spots if tap(members[n], "take_slice", order, *spot)])


def check_served(at_closing, won):
    order, late = admin.call("orders/one", id=at_closing["id"]), collections.Counter()
    for (number, was), (_, side) in zip(sides(at_closing), sides(order), strict=True):
        in_time = len(was["taken"])
        assert side["topping"] == was["topping"] and side["taken"][:in_time] == was["taken"]
        assert len(side["taken"]) == in_time + was["spare"] and side["spare"] == 0
        late.update((int(piece["name"]), number, side["topping"]) for piece in side["taken"][in_time:])
    assert late == collections.Counter((n, *spot) for n, spots in enumerate(won) for spot in spots)
    assert max(len(spots) for spots in won) <= 24


admin = Browser()
with server():
    members = [invite(number) for number in range(LATECOMERS)]

    # The first has the most spare slices, and the second has one among the most boxes.
    orders = [closed_order(24, [1] * 20 + [24] * (180 - LATECOMERS)), closed_order(2, [23] + [24] * 198)]
    winnings = [rush(order) for order in orders]

with server():
    for order, won in zip(orders, winnings):
        check_served(order, won)
        shown = admin.seconds_for("orders/one", id=order["id"])
        start = time.monotonic()
        assert all(tap(members[n], "put_back", order, *spot) for n, spots in enumerate(won) for spot in spots)
        spare = order["summary"]["spare"]
        each = (time.monotonic() - start) / spare
        print(f"{len(order['boxes'])} boxes, {spare} spare: shown in {shown:.3f} s, and put back in {each:.3f} s.")
        assert admin.call("orders/one", id=order["id"]) == order

    won = rush(orders[0])
    bill = {"pizzas": 99999.99, "extras": 99999.99, "how_to_pay": ""}
    admin.call("bills/set", order_id=orders[0]["id"], change={"was": None, "now": bill})
    for member, spots in zip(members, won):
        mine = member.call("bills/one", order_id=orders[0]["id"]).get("mine")
        assert (mine["slices"], mine["people"]) == (len(spots), 1) if spots else mine is None
