#!/usr/bin/env python3
"""Has latecomers rush for the spare slices of the largest orders, on the built server."""
import collections
import concurrent.futures
import time
import urllib.error

from built_server import MENU, admin, bring, close_order, enter_bill, invite, server, start_order

LATECOMERS = 12


def closed_order(slices_per_pizza, appetites):
    """Each appetite is a guest's slices. The guests take the toppings in turn."""
    order_id = start_order(MENU, slices_per_pizza)
    for n, slices in enumerate(appetites):
        bring(admin, order_id, "Gus", slices, [MENU[n % 20]])

    close_order(order_id)
    return admin.call("orders/one", id=order_id)


def sides(order):
    return [(box["number"], box[half]) for box in order["boxes"] for half in ("left", "right")]


def tap(member, action, order, box_number, topping):
    try:
        member.call(f"latecomers/{action}", order_id=order["id"], box_number=box_number, topping=topping)
        return True
    except urllib.error.HTTPError as refusal:
        assert refusal.code == 400
        return False


def at_once(job):
    with concurrent.futures.ThreadPoolExecutor(LATECOMERS) as pool:
        return list(pool.map(job, range(LATECOMERS)))


def rush(order):
    """Everyone taps for every spare slice. Returns the box and topping of those that each one got."""
    spots = [(number, side["topping"]) for number, side in sides(order) for _ in range(side["spare"])]
    return at_once(lambda n: [spot for spot in spots if tap(members[n], "take_slice", order, *spot)])


def check_served(at_closing, won):
    order, late = admin.call("orders/one", id=at_closing["id"]), collections.Counter()
    for (number, was), (_, side) in zip(sides(at_closing), sides(order), strict=True):
        in_time = len(was["taken"])
        assert side["topping"] == was["topping"] and side["taken"][:in_time] == was["taken"]
        assert len(side["taken"]) == in_time + was["spare"] and side["spare"] == 0
        late.update((int(piece["name"]), number, side["topping"]) for piece in side["taken"][in_time:])
    assert late == collections.Counter((n, *spot) for n, spots in enumerate(won) for spot in spots)
    assert max(len(spots) for spots in won) <= 24


with server():
    members = [invite(number) for number in range(LATECOMERS)]

    # The first has the most spare slices, and the second has one among the most boxes.
    orders = [closed_order(24, [1] * 20 + [24] * (180 - LATECOMERS)), closed_order(2, [23] + [24] * 198)]
    winnings = [rush(order) for order in orders]

with server():
    for order, won in zip(orders, winnings):
        check_served(order, won)
        shown = admin.seconds_for("orders/one", id=order["id"])
        start = time.monotonic()
        assert all(tap(members[n], "put_back", order, *spot) for n, spots in enumerate(won) for spot in spots)
        spare = order["summary"]["spare"]
        each = (time.monotonic() - start) / spare
        print(f"{len(order['boxes'])} boxes, {spare} spare: shown in {shown:.3f} s, and put back in {each:.3f} s.")
        assert admin.call("orders/one", id=order["id"]) == order

    won = rush(orders[0])
    enter_bill(orders[0]["id"], 99999.99, 99999.99)
    for member, spots in zip(members, won):
        mine = member.call("bills/one", order_id=orders[0]["id"]).get("mine")
        assert (mine["slices"], mine["people"]) == (len(spots), 1) if spots else mine is None
