#!/usr/bin/env python3
"""Times the first screen after years of weekly bills on the built server, and splits the largest bill.

To try a larger club by hand, set MEMBERS (up to 200) and WEEKS.
"""
import os
from decimal import Decimal
from fractions import Fraction

from built_server import admin, bring, close_order, enter_bill, invite, server, start_order

MEMBERS, WEEKS = int(os.environ.get("MEMBERS", 4)), int(os.environ.get("WEEKS", 260))
LARGEST = 99999.99


def billed_order(pizzas, extras, guests=0):
    """Member n asks for 24 - n % 7 slices, and the guests are the first member's."""
    order_id = start_order(["Ham"], slices_per_pizza=24)
    for n, member in enumerate(members):
        choice = {"slices": 24 - n % 7, "toppings": ["Ham"]}
        member.call("answers/choose", order_id=order_id, change={"was": None, "now": choice})
    for _ in range(guests):
        bring(members[0], order_id, "Gus", 24, ["Ham"])

    close_order(order_id)
    enter_bill(order_id, pizzas, extras, how_to_pay="é" * 200)
    return order_id


def settle(order_id):
    for payer in admin.call("payments/list", order_id=order_id)["payers"]:
        admin.call("payments/settle", seen=payer["standing"] | {"owed": float(payer["standing"]["owed"])})


def check_largest_split(order_id):
    statements = [payer["statement"] for payer in admin.call("payments/list", order_id=order_id)["payers"]]
    slices, amount = sum(it["slices"] for it in statements), Fraction(str(LARGEST))
    assert len(statements) == MEMBERS and sum(it["people"] for it in statements) == 200
    assert sum(Fraction(it["share"]) for it in statements) == 2 * amount
    for it in statements:
        exact = amount * it["slices"] / slices + amount * it["people"] / 200
        assert abs(Fraction(it["share"]) - exact) < Fraction(1, 100)


def time_first_screen(when):
    (organizer, member) = (admin.seconds_for("debts/list"), members[0].seconds_for("debts/list"))
    print(f"{when}: debts take {organizer:.4f} s for an organizer, and {member:.4f} s for a member.")
    return max(organizer, member)


with server():
    members = [invite(number) for number in range(MEMBERS)]
    largest = billed_order(LARGEST, LARGEST, guests=200 - MEMBERS)
    check_largest_split(largest)
    print(f"The largest order's payments take {admin.seconds_for('payments/list', order_id=largest):.4f} s.")

    weekly = [billed_order(30, 6) for _ in range(WEEKS)]
    assert len(members[0].call("debts/list")["mine"]) == WEEKS + 1
    time_first_screen(f"With {WEEKS} unpaid orders")
    for order_id in weekly:
        settle(order_id)

with server():
    assert [debt["order"]["id"] for debt in members[0].call("debts/list")["mine"]] == [largest]
    assert [debt["totals"]["to_collect"] for debt in admin.call("debts/list")["club"]] == [Decimal("199999.98")]

    # The rest of the first screen doesn't read the old orders, so it's a yardstick on any machine.
    assert time_first_screen("Once they're paid") < 3 * admin.seconds_for("overview/list", before=None)
