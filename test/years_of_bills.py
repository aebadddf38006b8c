#!/usr/bin/env python3
"""Times the first screen after years of weekly bills on the built server, and splits the largest bill.

To try a larger club by hand, set MEMBERS (up to 200) and WEEKS.
"""
import contextlib
import json
import os
import re
import subprocess
import time
import timeit
import urllib.request
import uuid
from decimal import Decimal
from fractions import Fraction

URL = os.environ["URL"]
ADMIN, PASSWORD = "admin@example.com", "a-long-test-password"
MEMBERS, WEEKS = int(os.environ.get("MEMBERS", 4)), int(os.environ.get("WEEKS", 260))
LARGEST = 99999.99


class Browser:
    def __init__(self):
        self.opener = urllib.request.build_opener(
            urllib.request.ProxyHandler({}), urllib.request.HTTPCookieProcessor()
        )

    def call(self, path, **arguments):
        headers = {"Content-Type": "application/json", "Idempotency-Key": str(uuid.uuid4()), "Origin": URL}
        request = urllib.request.Request(f"{URL}/_calls/{path}", json.dumps(arguments).encode(), headers)
        return json.load(self.opener.open(request, timeout=30), parse_float=Decimal)

    def seconds_for(self, path, **arguments):
        """Gives the quickest of several tries, since the machine may be busy."""
        return min(timeit.repeat(lambda: self.call(path, **arguments), number=1, repeat=9))


def wait_for(attempt):
    for _ in range(600):
        with contextlib.suppress(OSError, IndexError):
            return attempt()
        time.sleep(0.05)
    raise SystemExit("The server took too long.")


@contextlib.contextmanager
def server():
    settings = {"ADMIN_EMAIL": ADMIN, "ADMIN_PASSWORD": PASSWORD, "SMTP": "log"}
    with open("server.log", "w") as log:
        process = subprocess.Popen([os.environ["PROGRAM"]], env=os.environ | settings, stdout=log, stderr=log)
    try:
        wait_for(lambda: admin.opener.open(f"{URL}/healthz", timeout=5))
        admin.call("account/sign_in", email=ADMIN, password=PASSWORD)
        yield
    finally:
        process.kill()
        process.wait()


def invite(number):
    member, email = Browser(), f"member{number}@example.com"
    admin.call("people/invite", name=f"{number:0100}", email=email, role="member")
    code = wait_for(lambda: re.findall(r"/reset#([\w.-]+)", open("server.log").read())[number])
    member.call("reset/set_password", code=code, password=PASSWORD)
    member.call("account/sign_in", email=email, password=PASSWORD)
    return member


def billed_order(pizzas, extras, guests=0):
    """Member n asks for 24 - n % 7 slices, and the guests are the first member's."""
    setup = {"title": "Club night", "date": "2999-01-01", "toppings": ["Ham"], "slices_per_pizza": 24}
    order_id = admin.call("organizing/start", typed=setup)
    for n, member in enumerate(members):
        choice = {"slices": 24 - n % 7, "toppings": ["Ham"]}
        member.call("answers/choose", order_id=order_id, change={"was": None, "now": choice})
    for _ in range(guests):
        guest = {"name": "Gus", "choice": {"slices": 24, "toppings": ["Ham"]}}
        members[0].call("answers/add_guest", order_id=order_id, guest=guest)

    admin.call("closing/close", seen=admin.call("orders/one", id=order_id)["summary"])
    bill = {"pizzas": pizzas, "extras": extras, "how_to_pay": "é" * 200}
    admin.call("bills/set", order_id=order_id, change={"was": None, "now": bill})
    return order_id


def settle(order_id):
    for payer in admin.call("payments/list", order_id=order_id)["payers"]:
        admin.call("payments/settle", seen=payer["standing"] | {"owed": float(payer["standing"]["owed"])})


def check_largest_split(order_id):
    statements = [payer["statement"] for payer in admin.call("payments/list", order_id=order_id)["payers"]]
    slices, amount = sum(it["slices"] for it in statements), Fraction(str(LARGEST))
    assert len(statements) == MEMBERS and sum(it["people"] for it in statements) == 200
    assert sum(Fraction(it["share"]) for it in statements) == 2 * amount
    for it in statements:
        exact = amount * it["slices"] / slices + amount * it["people"] / 200
        assert abs(Fraction(it["share"]) - exact) < Fraction(1, 100)


def time_first_screen(when):
    (organizer, member) = (admin.seconds_for("debts/list"), members[0].seconds_for("debts/list"))
    print(f"{when}: debts take {organizer:.4f} s for an organizer, and {member:.4f} s for a member.")
    return max(organizer, member)


admin = Browser()
with server():
    members = [invite(number) for number in range(MEMBERS)]
    largest = billed_order(LARGEST, LARGEST, guests=200 - MEMBERS)
    check_largest_split(largest)
    print(f"The largest order's payments take {admin.seconds_for('payments/list', order_id=largest):.4f} s.")

    weekly = [billed_order(30, 6) for _ in range(WEEKS)]
    assert len(members[0].call("debts/list")["mine"]) == WEEKS + 1
    time_first_screen(f"With {WEEKS} unpaid orders")
    for order_id in weekly:
        settle(order_id)

with server():
    assert [debt["order"]["id"] for debt in members[0].call("debts/list")["mine"]] == [largest]
    assert [debt["totals"]["to_collect"] for debt in admin.call("debts/list")["club"]] == [Decimal("199999.98")]

    # The rest of the first screen doesn't read the old orders, so it's a yardstick on any machine.
    assert time_first_screen("Once they're paid") < 3 * admin.seconds_for("overview/list", before=None)
