#!/usr/bin/env python3
"""Times the largest orders that are allowed on the built server, and reads them after a restart."""
import collections
import contextlib
import json
import os
import random
import subprocess
import time
import timeit
import urllib.request
import uuid

URL = os.environ["URL"]
LOGIN = {"email": "admin@example.com", "password": "a-long-test-password"}
PEOPLE, SLICES = 200, 24
MENU = [f"{number:040}" for number in range(20)]

browser = urllib.request.build_opener(
    urllib.request.ProxyHandler({}), urllib.request.HTTPCookieProcessor()
)


def call(name, **arguments):
    headers = {"Content-Type": "application/json", "Idempotency-Key": str(uuid.uuid4()), "Origin": URL}
    request = urllib.request.Request(f"{URL}/_calls/{name}", json.dumps(arguments).encode(), headers)
    return json.load(browser.open(request, timeout=30))


def wait_until_serving():
    for _ in range(300):
        try:
            return browser.open(f"{URL}/healthz", timeout=5)
        except OSError:
            time.sleep(0.1)
    raise SystemExit("The server didn't start.")


@contextlib.contextmanager
def server():
    settings = {"ADMIN_EMAIL": LOGIN["email"], "ADMIN_PASSWORD": LOGIN["password"]}
    process = subprocess.Popen([os.environ["PROGRAM"]], env=os.environ | settings)
    try:
        wait_until_serving()
        call("account/sign_in", **LOGIN)
        yield
    finally:
        process.kill()
        process.wait()


def seconds_for(name, **arguments):
    """Gives the quickest of several tries, since the machine may be busy."""
    return min(timeit.repeat(lambda: call(name, **arguments), number=1, repeat=7))


def without(*toppings):
    return [it for it in MENU if it not in toppings]


def fill_and_close(crowd, ticks):
    """Returns the order as it was just before it closed."""
    # A half is one slice, which makes the most halves.
    setup = {"title": crowd, "date": "2999-01-01", "toppings": MENU, "slices_per_pizza": 2}
    order_id = call("organizing/start", typed=setup)
    for name, toppings in ticks.items():
        guest = {"name": name, "choice": {"slices": SLICES, "toppings": toppings}}
        call("answers/add_guest", order_id=order_id, guest=guest)

    planned = call("orders/one", id=order_id)
    while_open = seconds_for("orders/one", id=order_id)
    call("closing/close", seen=planned["summary"])

    # A closed order has the same reply with no planning, so it's a yardstick on any machine.
    once_closed = seconds_for("orders/one", id=order_id)
    print(f"{crowd}: shown in {while_open:.3f} s while open, and {once_closed:.3f} s once closed.")
    assert while_open < 10 * once_closed
    return planned


def check_served(order, ticks):
    served = collections.Counter()
    for box in order["boxes"]:
        for side in box["left"], box["right"]:
            for piece in side["taken"]:
                assert side["topping"] in ticks[piece["name"]]
                served[piece["name"]] += 1
    assert served == {name: SLICES for name in ticks}


# What guest number n ticks. Each of these is hard on a different way of planning.
draw = random.Random(1)
CROWDS = {
    "All but one topping": lambda n: without(MENU[n % 20]),
    "Anything": lambda n: MENU,
    "Any toppings at random": lambda n: draw.sample(MENU, draw.randint(1, 20)),
    "The front of the line waits longest": lambda n: (
        draw.sample(MENU[:19], 6) + (MENU[19:] if n >= 80 else [])
    ),
}

orders = []
with server():
    for crowd, ticks_of in CROWDS.items():
        ticks = {f"{n:0100}": ticks_of(n) for n in range(PEOPLE)}
        orders.append((fill_and_close(crowd, ticks), ticks))

with server():
    for planned, ticks in orders:
        closed = call("orders/one", id=planned["id"])
        assert closed["closed"] and closed["boxes"] == planned["boxes"]
        check_served(closed, ticks)
