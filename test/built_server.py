"""What the scripts here share: the built server, its admin, and the calls that set up an order.

This file doesn't begin with #!, so `stet test --scripts` doesn't run it.
"""
import contextlib
import json
import os
import re
import subprocess
import time
import timeit
import urllib.request
import uuid
from decimal import Decimal

URL = os.environ["URL"]
ADMIN, PASSWORD = "admin@example.com", "a-long-test-password"
MENU = [f"{number:040}" for number in range(20)]  # the most toppings, with the longest names


class Browser:
    def __init__(self):
        self.opener = urllib.request.build_opener(
            urllib.request.ProxyHandler({}), urllib.request.HTTPCookieProcessor()
        )

    def call(self, path, **arguments):
        headers = {"Content-Type": "application/json", "Idempotency-Key": str(uuid.uuid4()), "Origin": URL}
        request = urllib.request.Request(f"{URL}/_calls/{path}", json.dumps(arguments).encode(), headers)
        return json.load(self.opener.open(request, timeout=30), parse_float=Decimal)

    def seconds_for(self, path, **arguments):
        """Gives the quickest of several tries, since the machine may be busy."""
        return min(timeit.repeat(lambda: self.call(path, **arguments), number=1, repeat=9))


admin = Browser()


def wait_for(attempt):
    for _ in range(600):
        with contextlib.suppress(OSError, IndexError):
            return attempt()
        time.sleep(0.05)
    raise SystemExit("The server took too long.")


@contextlib.contextmanager
def server():
    """Runs the server with `admin` signed in, and then kills it. The next one finds its data."""
    settings = {"ADMIN_EMAIL": ADMIN, "ADMIN_PASSWORD": PASSWORD, "SMTP": "log"}
    with open("server.log", "w") as log:
        process = subprocess.Popen([os.environ["PROGRAM"]], env=os.environ | settings, stdout=log, stderr=log)
    try:
        wait_for(lambda: admin.opener.open(f"{URL}/healthz", timeout=5))
        admin.call("account/sign_in", email=ADMIN, password=PASSWORD)
        yield
    finally:
        process.kill()
        process.wait()


def invite(number):
    """Gives a new member's browser. Number them from 0, since that's how their mail is found in the log."""
    member, email = Browser(), f"member{number}@example.com"
    admin.call("people/invite", name=f"{number:0100}", email=email, role="member")
    code = wait_for(lambda: re.findall(r"/reset#([\w.-]+)", open("server.log").read())[number])
    member.call("reset/set_password", code=code, password=PASSWORD)
    member.call("account/sign_in", email=email, password=PASSWORD)
    return member


def start_order(toppings, slices_per_pizza):
    setup = {"title": "Club night", "date": "2999-01-01", "toppings": toppings, "slices_per_pizza": slices_per_pizza}
    return admin.call("organizing/start", typed=setup)


def bring(host, order_id, name, slices, toppings):
    guest = {"name": name, "choice": {"slices": slices, "toppings": toppings}}
    host.call("answers/add_guest", order_id=order_id, guest=guest)


def close_order(order_id):
    admin.call("closing/close", seen=admin.call("orders/one", id=order_id)["summary"])


def enter_bill(order_id, pizzas, extras, how_to_pay=""):
    bill = {"pizzas": pizzas, "extras": extras, "how_to_pay": how_to_pay}
    admin.call("bills/set", order_id=order_id, change={"was": None, "now": bill})
