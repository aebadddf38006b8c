#!/usr/bin/env python3
"""Times the largest orders that are allowed on the built server, and reads them after a restart."""
import collections
import random

from built_server import MENU, admin, bring, server, start_order

PEOPLE, SLICES = 200, 24


def without(*toppings):
    return [it for it in MENU if it not in toppings]


def fill_and_close(crowd, ticks):
    """Returns the order as it was just before it closed."""
    # A half is one slice, which makes the most halves.
    order_id = start_order(MENU, slices_per_pizza=2)
    for name, toppings in ticks.items():
        bring(admin, order_id, name, SLICES, toppings)

    planned = admin.call("orders/one", id=order_id)
    while_open = admin.seconds_for("orders/one", id=order_id)
    admin.call("closing/close", seen=planned["summary"])

    # A closed order has the same reply with no planning, so it's a yardstick on any machine.
    once_closed = admin.seconds_for("orders/one", id=order_id)
    print(f"{crowd}: shown in {while_open:.3f} s while open, and {once_closed:.3f} s once closed.")
    assert while_open < 10 * once_closed
    return planned


def check_served(order, ticks):
    served = collections.Counter()
    for box in order["boxes"]:
        for side in box["left"], box["right"]:
            for piece in side["taken"]:
                assert side["topping"] in ticks[piece["name"]]
                served[piece["name"]] += 1
    assert served == {name: SLICES for name in ticks}


# What guest number n ticks. Each of these is hard on a different way of planning.
draw = random.Random(1)
CROWDS = {
    "All but one topping": lambda n: without(MENU[n % 20]),
    "Anything": lambda n: MENU,
    "Any toppings at random": lambda n: draw.sample(MENU, draw.randint(1, 20)),
    "The front of the line waits longest": lambda n: (
        draw.sample(MENU[:19], 6) + (MENU[19:] if n >= 80 else [])
    ),
}

orders = []
with server():
    for crowd, ticks_of in CROWDS.items():
        ticks = {f"{n:0100}": ticks_of(n) for n in range(PEOPLE)}
        orders.append((fill_and_close(crowd, ticks), ticks))

with server():
    for planned, ticks in orders:
        closed = admin.call("orders/one", id=planned["id"])
        assert closed["closed"] and closed["boxes"] == planned["boxes"]
        check_served(closed, ticks)
