import tasks
import test_tabs { css }
import server/scenarios { becomes_true, kill, start, wait }
import ./answers
import ./club {
  ask, bring, busy_night, close_order, closed_night, eater_named, first_choice, member, organizer,
  start_order,
}
import ./main { play }

with scenarios

const too_late = "This order has been closed, so it can't be changed any more."

test "no change gets into a closed order, even after a restart" {
  play(() => {
    night = busy_night()
    (id, ann, olga) = (night.id, night.ann, night.olga)
    as_it_was = ann.send(Server.orders.one(id))
    close_order(olga, id)
    kill()
    start([])
    expect ask(each(ann, olga), id, 1, ["Cheese"]) fails e and e.message == too_late
    for caller in [ann, olga] {
      removal = Server.answers.remove(id, Seen.of(eater_named(caller, id, "Ann")))
      expect caller.send(removal) fails e and e.message == too_late
    }

    expect close_order(olga, id) fails e and e.message == too_late
    as_it_is = ann.send(Server.orders.one(id))
    expect as_it_is.boxes == as_it_was.boxes and as_it_is.eaters == as_it_was.eaters
  })
}

test "a member can't close an order, and nobody can close an empty one" with test_tabs {
  play(() => {
    night = busy_night()
    expect not night.ann.open_tab(night.path()).is_visible("Close the order")
    expect close_order(night.ann, night.id) fails e and e.kind is :forbidden

    empty = start_order(night.olga)
    expect night.olga.open_tab("/orders/{empty}").is_disabled("Close the order")
    expect close_order(night.olga, empty) fails e and e.message.contains("nothing to order")
  })
}

test "if answers race with the closing, just those that were accepted get slices" {
  play(() => {
    night = busy_night()
    answerers = [member("Di"), member("Ed")]
    simulate(only: [], () => {
      closing = Server.closing.close(Seen.of(night.olga.send(Server.orders.one(night.id)).summary))
      accepted = tasks.map_index(3, i => {
        if i == 1 { return night.olga.post_call(closing).status() == 200 }
        answerers[i / 2].post_call(first_choice(night.id, 1, ["Cheese"])).status() == 200
      })

      order = night.olga.send(Server.orders.one(night.id))
      joined = [accepted[0], accepted[2]].count(it => it)
      expect accepted[1] == (joined == 0) and accepted[1] == (order.closed is not none)
      expect order.boxes.sum(box => 8 - box.spare()) == 10 + joined
    })
  })
}

test "an order is closed once, even if the server crashes or its disk fails" {
  play(() => {
    olga = organizer()
    id = start_order(olga)
    ask(olga, id, 3, ["Ham"])
    as_it_was = olga.send(Server.orders.one(id))
    closing = Server.closing.close(Seen.of(as_it_was.summary))
    same_call = olga.with_header("idempotency-key", "closing")
    _ = simulate(() => same_call.post_call(closing))
    same_call.send(closing)
    as_it_is = olga.send(Server.orders.one(id))
    expect as_it_is.closed is not none and as_it_is.boxes == as_it_was.boxes
  })
}

test "an answer that comes in while the organizer confirms makes them look again" with test_tabs {
  play(() => {
    night = busy_night()
    tab = night.olga.open_tab(night.path())
    tab.click("Close the order")
    expect tab.is_visible("Order 2 pizzas for 3 people?")
    ask(member("Di"), night.id, 8, ["Cheese"])
    wait(2s)
    tab.click("Close it")
    expect tab.has_text(css("body"), "The order has just changed, so it's still open.")

    wait(1s)
    tab.click("Close the order")
    expect tab.is_visible("Order 3 pizzas for 4 people?")
    tab.click("Close it")
    expect tab.has_text(css("hgroup"), "Closed by Olga") and not tab.is_visible("Close the order")
    tab.click("Who eats what")
    expect tab.count(css("tbody strong")) == 4 and tab.count(css("tbody button")) == 0
  })
}

test "a member whose change arrives too late is told so, and keeps their slices" with test_tabs {
  play(() => {
    night = busy_night()
    tab = night.bo.open_tab(night.path())
    tab.click("Change my answer")
    tab.click("One slice more")
    tab.set_network(:late_request(1s))
    tab.click("Save")
    close_order(night.olga, night.id)
    expect becomes_true(10s, () => tab.has_text(css("body"), too_late))
    expect tab.is_visible("Find your 3 slices") and not tab.is_visible("Change my answer")
    expect tab.texts(css(".my-slices .portions li")) == ["Box 1 1 × Ham", "Box 2 2 × Olive"]
  })
}

test "someone who missed the order is pointed to the spare slices" with test_tabs {
  play(() => {
    night = closed_night()
    tab = member("Di").open_tab(night.path())
    expect tab.is_visible("You aren't in this order") and not tab.is_visible("Count me in")
    expect tab.texts(css(".my-slices .portions li > span")) == ["Box 1 2 × Ham", "Box 2 4 × Olive"]
  })
}

test "closing leads to the ticket, which counts the pizzas of each kind" with test_tabs {
  play(() => {
    night = busy_night()
    ask(night.olga, night.id, 17, ["Cheese"])
    tab = night.olga.open_tab("{night.path()}?show=ticket")
    expect tab.count(css(".ticket")) == 0 and not tab.is_visible("For the pizzeria")
    tab.click("Close the order")
    tab.click("Close it")

    lines: List<Text> = ["2 × Whole Cheese", "1 × Whole Ham", "1 × Half Olive, half Cheese"]
    expect tab.is_visible("4 pizzas, 8 slices to a pizza")
      and tab.texts(css(".ticket strong")) == lines
    expect tab.texts(css(".ticket small")) == ["Boxes 1, 2", "Box 3", "Box 4"]
    tab.click("Copy as text")
    expect tab.copied() == """
      4 pizzas, 8 slices to a pizza:
      2 × Whole Cheese (Boxes 1, 2)
      1 × Whole Ham (Box 3)
      1 × Half Olive, half Cheese (Box 4)
      Please number the boxes.
      """
  })
}

test "the copied order gives the pizzeria the box numbers" with test_tabs {
  play(() => {
    olga = organizer()
    id = start_order(olga)
    ask(member("Ann"), id, 20, ["Ham"])
    ask(member("Cy"), id, 4, ["Olive"])
    close_order(olga, id)
    tab = olga.open_tab("/orders/{id}?show=ticket")
    tab.click("Copy as text")
    expect tab.copied() == """
      3 pizzas, 8 slices to a pizza:
      2 × Whole Ham (Boxes 1, 2)
      1 × Half Ham, half Olive (Box 3)
      Please number the boxes.
      """
  })
}

// Each box's number and its pizza, as a pizzeria that followed the copied order would pack them.
fn packed_from(copied: Str) -> List<(Int, Text)> {
  lines = copied.lines()
  lines[1..lines.size - 1].flat_map(line => {
    (count, some(rest)) = line.cut_text(" × ") else return []
    (pizza, some(boxes)) = rest.cut_text(" (Box") else return []
    numbers =
      boxes.words().list()[..].filter_map(word => word.replace(",", "").replace(")", "").to_int())
    expect count == "{numbers.size}"
    numbers.map(number => (number, Text(pizza)))
  })
}

test "whatever is ordered, the copied text puts each pizza in the box that members look in"
    with test_tabs {
  set_time_limit(5m)
  play(() => {
    olga = organizer()
    id = start_order(olga)
    bring(olga, id, "Gus", each(1, 12, 24), ["Cheese"])
    for _ in 0..each(0, 1, 4) { bring(olga, id, "Hal", 19, ["Ham"]) }
    if each(true, false) { bring(olga, id, "Ida", 3, ["Olive"]) }
    close_order(olga, id)
    tab = olga.open_tab("/orders/{id}?show=ticket")
    tab.click("Copy as text")
    expect packed_from(tab.copied() else "").sorted()
      == olga.send(Server.orders.one(id)).boxes.map(box => (box.number, box.name()))
  })
}
