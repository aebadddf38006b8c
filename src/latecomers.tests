import tasks
import test_tabs { BrowserTab, css }
import server/scenarios { anonymous, becomes_true, kill, start, wait }
import ../share/boxes { Side }
import ./account { joined }
import ./bills
import ./club {
  Night, ask, bring, close_order, closed_night, dee_comes_late, member, organizer, set_bill,
  start_order,
}
import ./main { play }
import ./orders { OrderPage }
import ./overview
import ./payments
import ./people { id_of }
import ./state { usual_toppings }

with scenarios

const run_out = "That box has no spare slice of that topping left."
const not_yours = "You have no such slice to put back."
const in_time = "You answered in time, so your slices stay as they were ordered."
const billed = "The bill has been split, so slices can't be taken or put back any more."

fn as_seen(night: Night) -> OrderPage { night.ann.send(Server.orders.one(night.id)) }

// The people, the slices and the spare ones.
fn totals(night: Night) -> (Int, Int, Int) {
  summary = as_seen(night).summary
  (summary.people, summary.slices, summary.spare)
}

fn names_on(side: Side) -> Text { side.taken.map(slice => slice.name).join(" ") }

fn halves(night: Night) -> List<Text> {
  as_seen(night).boxes.flat_map(box => [names_on(box.left), names_on(box.right)])
}

test "a latecomer's slices are in the boxes and the totals, even after a restart" {
  play(() => {
    night = closed_night()
    dee = dee_comes_late(night)
    expect halves(night) == ["Ann Ann Ann Ann", "Ann Bo Dee", "Cy Cy Bo Bo", "Dee Dee"]
    expect totals(night) == (4, 13, 3)
    expect as_seen(night).summary.pizzas == ["Whole Ham", "Whole Olive"]
    expect dee.send(Server.overview.list(none)).closed[0].my_slices == 3

    as_it_was = as_seen(night)
    kill()
    start([])
    expect as_seen(night) == as_it_was
  })
}

test "putting every slice back leaves the order as it was at closing" {
  play(() => {
    night = closed_night()
    at_closing = as_seen(night)
    dee = dee_comes_late(night)
    club.put_back(dee, night.id, 2, "Olive")
    expect totals(night) == (4, 12, 4)
    club.put_back(dee, night.id, 1, "Ham")
    expect club.put_back(dee, night.id, 1, "Ham") fails e and e.message == not_yours
    club.put_back(dee, night.id, 2, "Olive")
    expect as_seen(night) == at_closing and totals(night) == (3, 10, 6)
    expect dee.send(Server.overview.list(none)).closed[0].my_slices is none
  })
}

test "a tap that isn't allowed changes nothing" {
  play(() => {
    night = closed_night()
    (id, ann, eve, dee) = (night.id, night.ann, member("Eve"), dee_comes_late(night))
    open_id = start_order(night.olga)
    ask(ann, open_id, 1, ["Ham"])
    as_it_was = [id, open_id].map(it => ann.send(Server.orders.one(it)))

    expect club.take_slice(ann, id, 1, "Ham") fails e and e.message == in_time
    expect club.put_back(ann, id, 1, "Ham") fails e and e.message == in_time
    for (box_number, topping) in [(1, "Olive"), (3, "Ham"), (3, "Olive"), (0, "Ham"), (1, "ham")] {
      expect club.take_slice(eve, id, box_number, topping) fails e and e.message == run_out
      expect club.put_back(dee, id, box_number, topping) fails e and e.message == not_yours
    }

    for other in [eve, night.olga] {
      expect club.put_back(other, id, 2, "Olive") fails e and e.message == not_yours
    }

    expect club.take_slice(eve, open_id, 1, "Ham") fails e
      and e.message == "Only a closed order has spare slices to take."
    expect club.take_slice(eve, "missing", 1, "Ham") fails e and e.kind is :not_found
    expect club.take_slice(joined("Mal"), id, 1, "Ham") fails e and e.kind is :forbidden
    expect anonymous().post_call(Server.latecomers.take_slice(id, 1, "Ham")).status() == 401
    expect [id, open_id].map(it => ann.send(Server.orders.one(it))) == as_it_was
  })
}

test "spare slices leave alone the answer that the next order is filled in from" {
  play(() => {
    (olga, dee) = (organizer(), member("Dee"))
    ask(dee, start_order(olga), 4, ["Cheese"])
    id = start_order(olga)
    ask(olga, id, 1, ["Ham"])
    close_order(olga, id)
    club.take_slice(dee, id, 1, "Ham")
    expect dee.send(Server.orders.one(start_order(olga))).usual
      == menu.Choice { slices: 4, toppings: ["Cheese"] }
  })
}

test "a latecomer can have 24 slices, whatever their guests have" {
  play(() => {
    (olga, dee) = (organizer(), member("Dee"))
    id = start_order(olga, slices_per_pizza: 24)
    for topping in usual_toppings { bring(dee, id, "Gus", 1, [topping]) }
    close_order(olga, id)
    for _ in 0..23 { club.take_slice(dee, id, 2, "Olive") }
    club.take_slice(dee, id, 1, "Ham")
    expect club.take_slice(dee, id, 1, "Cheese") fails e
      and e.message == "One person can have up to 24 slices."
    expect club.put_back(dee, id, 1, "Cheese") fails e and e.message == not_yours
    club.put_back(dee, id, 1, "Ham")
    club.take_slice(dee, id, 1, "Cheese")
  })
}

test "a latecomer is one of the 200 people, until they've put everything back" {
  set_time_limit(2m)
  play(() => {
    (olga, dee, eve) = (organizer(), member("Dee"), member("Eve"))
    id = start_order(olga)
    for _ in 0..198 { bring(olga, id, "Gus", 1, ["Ham"]) }
    ask(olga, id, 3, ["Ham"])
    close_order(olga, id)
    for _ in 0..2 { club.take_slice(dee, id, 26, "Ham") }
    for _ in 0..2 {
      expect club.take_slice(eve, id, 26, "Ham") fails e
        and e.message == "An order can feed 200 people, and this one is full."
      club.put_back(dee, id, 26, "Ham")
    }

    club.take_slice(eve, id, 26, "Ham")
    expect olga.send(Server.orders.one(id)).summary.people == 200
  })
}

test "if three tap at once for the last two slices, just two get one" {
  play(() => {
    night = closed_night()
    names: List<Text> = ["Dee", "Eve", "Flo"]
    rivals = names.map(name => member(name))
    tap = Server.latecomers.take_slice(night.id, 1, "Ham")
    simulate(only: [], () => {
      accepted = tasks.map_index(3, i => rivals[i].post_call(tap).status() == 200)
      held = names.map(name => as_seen(night).boxes[0].right.taken.count(it => it.name == name))
      expect held == accepted.map(it => if it { 1 } else { 0 }) and totals(night) == (5, 12, 4)
    })
  })
}

test "a tap counts once, even if the server crashes or its disk fails" {
  play(() => {
    night = closed_night()
    same_call = dee_comes_late(night).with_header("idempotency-key", "tap")
    (tap, slices) = each(
      (Server.latecomers.take_slice(night.id, 2, "Olive"), 14),
      (Server.latecomers.put_back(night.id, 2, "Olive"), 12),
    )
    _ = simulate(() => same_call.post_call(tap))
    same_call.send(tap)
    expect totals(night) == (4, slices, 16 - slices)
  })
}

test "a latecomer pays for their slices and as one person, unless they've put them all back" {
  play(() => {
    night = closed_night()
    (dee, eve) = (dee_comes_late(night), member("Eve"))
    club.take_slice(eve, night.id, 1, "Ham")
    club.put_back(eve, night.id, 1, "Ham")
    set_bill(night.olga, night.id, 26.00, 6.00)
    expect night.shares() == [11.50, 7.50, 5.50]
    expect dee.send(Server.bills.one(night.id)).mine.map(it => (it.owed, it.slices, it.people))
      == (7.50, 3, 1)
    expect eve.send(Server.bills.one(night.id)).mine is none
    night.settle("Dee")
    expect night.olga.send(Server.payments.list(night.id)).totals.to_collect == 24.50
  })
}

test "a disabled latecomer keeps their slices, and pays for them" {
  play(() => {
    (night, dee) = (closed_night(), member("Dee"))
    for _ in 0..2 { club.take_slice(dee, night.id, 2, "Olive") }
    night.olga.send(Server.people.set_disabled(id_of(night.olga, "Dee"), true))
    set_bill(night.olga, night.id, 24.00, 4.00)
    expect halves(night)[2..] == ["Cy Cy Bo Bo", "Dee Dee"]
    expect night.owed() == [11.00, 7.00, 5.00]
    expect club.payer_named(night.olga, night.id, "Dee").statement.owed == 5.00
    night.settle("Dee")
    expect night.olga.send(Server.payments.list(night.id)).totals.to_collect == 23.00
  })
}

test "a member who only brought a guest can come late, and pays for both" {
  play(() => {
    (olga, ann, bo, cy) = (organizer(), member("Ann"), member("Bo"), member("Cy"))
    night = Night { id: start_order(olga), olga, ann, bo, cy }
    ask(ann, night.id, 5, ["Ham"])
    ask(bo, night.id, 3, ["Ham", "Olive"])
    bring(cy, night.id, "Gus", 2, ["Olive"])
    close_order(olga, night.id)
    expect club.put_back(cy, night.id, 2, "Olive") fails e and e.message == not_yours
    club.take_slice(cy, night.id, 2, "Olive")
    set_bill(olga, night.id, 22.00, 6.00)
    expect night.statements().map(it => (it.owed, it.slices, it.people))
      == [(11.50, 5, 1), (7.50, 3, 1), (9.00, 3, 2)]
  })
}

test "once there's a bill, no tap changes the slices or the shares" {
  play(() => {
    night = closed_night()
    dee = dee_comes_late(night)
    set_bill(night.olga, night.id, each(0.00, 26.00), 0.00)
    as_it_was = (as_seen(night), night.olga.send(Server.payments.list(night.id)))
    for who in [dee, night.olga] {
      expect club.take_slice(who, night.id, 1, "Ham") fails e and e.message == billed
    }

    expect club.put_back(dee, night.id, 1, "Ham") fails e and e.message == billed
    expect (as_seen(night), night.olga.send(Server.payments.list(night.id))) == as_it_was
  })
}

test "if taps race with the bill, it covers just the slices that people end up with" {
  play(() => {
    night = closed_night()
    (id, dee, eve) = (night.id, dee_comes_late(night), member("Eve"))
    simulate(only: [], () => {
      accepted = tasks.map_index(3, i => match i {
        0 => dee.post_call(Server.latecomers.put_back(id, 1, "Ham")).status() == 200
        1 => eve.post_call(Server.latecomers.take_slice(id, 1, "Ham")).status() == 200
        else => {
          set_bill(night.olga, id, 26.00, 6.00)
          true
        }
      })

      (dees, eves) = (if accepted[0] { 2 } else { 3 }, if accepted[1] { 1 } else { 0 })
      expect [dee, eve].map(who => who.send(Server.bills.one(id)).mine?.slices else 0)
        == [dees, eves]
      expect totals(night).1 == 10 + dees + eves
    })
  })
}

// Ann answered in time. Of these portions, only the first three exist.
type Tapper = dee | eve | ann

table Spot     | box_number: Int | topping: Str | spare: Int {
  ham          | 1               | "Ham"        | 3
  cheese       | 2               | "Cheese"     | 1
  olive        | 2               | "Olive"      | 0
  ham_in_box_2 | 2               | "Ham"        | 0
}

type Tap = taking(Tapper, Spot) | putting_back(Tapper, Spot)
type Taps = List<Tap> where it.size <= 24

test "taps agree with a plain list of who holds what" (taps: Taps) {
  set_time_limit(2m)
  play(() => {
    (olga, people) = (organizer(), Tapper.all.map(who => member(who.name)))
    id = start_order(olga)
    ask(people[Int(Tapper.ann)], id, 5, ["Ham"])
    bring(people[Int(Tapper.dee)], id, "Gus", 3, ["Cheese"])
    ask(olga, id, 4, ["Olive"])
    close_order(olga, id)
    at_closing = olga.send(Server.orders.one(id))
    expect at_closing.summary.pizzas == ["Whole Ham", "Half Olive, half Cheese"]

    var held = List<(Tapper, Spot)>()
    for tap in taps {
      match tap {
        :taking(who, spot) => {
          may = who is not :ann and held.count(it => it.1 == spot) < spot.spare
          call = Server.latecomers.take_slice(id, spot.box_number, spot.topping)
          expect people[Int(who)].post_call(call).status() == if may { 200 } else { 400 }
          if may { held.push((who, spot)) }
        }
        :putting_back(who, spot) => {
          call = Server.latecomers.put_back(id, spot.box_number, spot.topping)
          expect people[Int(who)].post_call(call).status()
            == if held.has((who, spot)) { 200 } else { 400 }
          if held.find((who, spot)) is some(at) { held.remove(at) }
        }
      }

      order = olga.send(Server.orders.one(id))
      late = held.map(((who, spot)) => "{who.name} {spot.box_number} {spot.topping}")
      expect every_slice(order).sorted() == (every_slice(at_closing) + late).sorted()
      expect order.summary == orders.Summary {
        ..at_closing.summary,
        people: 3 + Tapper.all.count(who => held.any(it => it.0 == who)),
        slices: 12 + held.size,
        spare: 4 - held.size,
      }
    }
  })
}

fn every_slice(order: OrderPage) -> List<Text> {
  order.boxes.flat_map(box => [box.left, box.right].flat_map(side => {
    side.taken.map(slice => "{slice.name} {box.number} {side.topping}")
  }))
}

// The headings and the portions in the member's own panel.
fn panel(tab: BrowserTab) -> List<Text> { tab.texts(css(".my-slices h2, .my-slices li > span")) }

test "slices that a latecomer taps for show like anyone else's, but not on the ticket"
    with test_tabs {
  play(() => {
    night = closed_night()
    (dee, ann) = (member("Dee").open_tab(night.path()), night.ann.open_tab(night.path()))
    dee.click("Take one Ham from box 1")
    for _ in 0..2 { dee.click("Take one Olive from box 2") }
    expect panel(dee) == [
      "Still spare", "Box 1 1 × Ham", "Box 2 2 × Olive",
      "Find your 3 slices", "Box 1 1 × Ham", "Box 2 2 × Olive",
    ]
    expect dee.texts(css(".slice.mine text")) == ["De", "De", "De"]
    dee.click("Orders")
    expect dee.is_visible("3 slices for you") and dee.is_visible("2 pizzas for 4 people")
    expect dee.count(css(".night .slice.mine")) == 3 and dee.count(css(".night .slice.spare")) == 3

    wait(2s)
    expect ann.texts(css(".tallies")) == ["Ann 5 Bo 1 Dee 1 Spare 1", "Cy 2 Bo 2 Dee 2 Spare 2"]
    expect ann.texts(css(".stats dd")) == ["2", "4", "13", "3"]
    expect panel(ann) == ["Find your 5 slices", "Box 1 5 × Ham"]
    expect ann.count(css(".my-slices button")) == 0
    ann.click("Who eats what")
    expect ann.texts(css("tbody strong")) == ["Ann", "Bo", "Cy", "Dee"]
    expect ann.texts(css("tbody tr > :nth-child(2)")) == ["5", "3", "2", "3"]
    expect ann.texts(css("tbody li"))[4..] == ["Box 1 1 × Ham", "Box 2 2 × Olive"]
    ann.click("For the pizzeria")
    expect ann.texts(css(".ticket strong")) == ["1 × Whole Ham", "1 × Whole Olive"]
  })
}

test "a latecomer puts slices back one at a time, and is then out of the order" with test_tabs {
  play(() => {
    night = closed_night()
    tab = dee_comes_late(night).open_tab(night.path())
    tab.click("Put one back: Olive, box 2")
    expect panel(tab) == [
      "Still spare", "Box 1 1 × Ham", "Box 2 3 × Olive",
      "Find your 2 slices", "Box 1 1 × Ham", "Box 2 1 × Olive",
    ]
    tab.click("Put one back: Ham, box 1")
    wait(2s)  // The olive's button has taken the ham's place.
    tab.click("Put one back: Olive, box 2")
    expect panel(tab) == ["You aren't in this order", "Box 1 2 × Ham", "Box 2 4 × Olive"]
    expect tab.texts(css(".tallies")) == ["Ann 5 Bo 1 Spare 2", "Cy 2 Bo 2 Spare 4"]
  })
}

test "a tap for a portion that has run out is refused, and one for another still counts"
    with test_tabs {
  play(() => {
    night = closed_night()
    (tab, eve) = (dee_comes_late(night).open_tab(night.path()), member("Eve"))
    tab.set_network(:late_request(1s))
    tab.click("Take one Ham from box 1")
    club.take_slice(eve, night.id, 1, "Ham")
    expect tab.is_visible("Box 1 1 × Ham") and tab.is_visible("Find your 3 slices")
    tab.click("Take one Olive from box 2")
    expect becomes_true(10s, () => tab.has_text(css("body"), run_out))
    expect becomes_true(10s, () => tab.is_visible("Find your 4 slices"))
    expect totals(night) == (5, 15, 1) and not tab.is_visible("Take one Ham from box 1")
  })
}

test "a host gets the buttons, which go with the last spare slice or the bill" with test_tabs {
  play(() => {
    (olga, cy) = (organizer(), member("Cy"))
    id = start_order(olga)
    bring(cy, id, "Gus", 7, ["Olive"])
    close_order(olga, id)
    (tab, olgas) = (cy.open_tab("/orders/{id}"), olga.open_tab("/orders/{id}"))
    tab.click("Take one Olive from box 1")
    expect panel(tab) == ["Find your 1 slice", "Box 1 1 × Olive"]
    expect tab.texts(css(".my-guests li")) == ["Box 1 7 × Olive"]
    expect tab.texts(css("aside button")) == ["Put one back"]
    expect becomes_true(5s, () => olgas.is_visible("It has closed, and no slices are spare."))

    set_bill(olga, id, 8.00, 2.00)
    expect becomes_true(5s, () => tab.is_visible("Your share is 10.00, for 8 slices and 2 people."))
    expect tab.count(css("aside button")) == 0
  })
}

test "someone who comes after the bill is told why they can't take a slice" with test_tabs {
  play(() => {
    tab = member("Eve").open_tab(club.billed_night().path())
    expect panel(tab) == ["You aren't in this order", "Box 1 2 × Ham", "Box 2 4 × Olive"]
    expect tab.has_text(css(".my-slices"), "The bill has been split")
    expect tab.count(css(".my-slices button")) == 0
  })
}
