import test_tabs { css }
import server/scenarios { anonymous, kill, start, wait }
import ../share/menu { Topping }
import ./account { joined }
import ./club {
  ask, bring, close_order, give_seconds, busy_night, eater_named, first_choice, member, organizer,
  start_order,
}
import ./main { play }
import ./orders

with scenarios

test "a member answers, changes their mind, and withdraws" {
  play(() => {
    (id, ann) = (start_order(organizer()), member("Ann"))
    ask(ann, id, 2, ["Ham"])
    ask(ann, id, 3, ["Olive", "Tuna", "Cheese", "Olive"])
    kill()
    start([])
    expect eater_named(ann, id, "Ann").choice == Choice { slices: 3, toppings: ["Cheese", "Olive"] }
    ann.send(Server.answers.remove(id, Seen.of(eater_named(ann, id, "Ann"))))
    expect ann.send(Server.orders.one(id)).eaters.is_empty()
  })
}

test "an answer needs a member, an order, and a topping that's on its menu" {
  play(() => {
    (id, ann) = (start_order(organizer()), member("Ann"))
    expect anonymous().send(first_choice(id, 1, ["Ham"])) fails e and e.kind is :signed_out
    expect joined("Mal").send(first_choice(id, 1, ["Ham"])) fails e and e.kind is :forbidden
    expect ann.send(first_choice("missing", 1, ["Ham"])) fails e and e.kind is :not_found
    expect ann.send(first_choice(id, 1, ["Tuna"])) fails e and e.message.contains("on the menu")
  })
}

test "a screen that's behind can't overwrite or remove a newer answer" {
  play(() => {
    (id, ann) = (start_order(organizer()), member("Ann"))
    ask(ann, id, 2, ["Ham"])
    as_it_was = eater_named(ann, id, "Ann")
    ask(ann, id, 3, ["Ham"])
    expect ann.send(first_choice(id, 1, ["Olive"])) fails e and e.code == "changed_elsewhere"
    expect ann.send(Server.answers.remove(id, Seen.of(as_it_was))) fails e
      and e.code == "changed_elsewhere"
  })
}

test "an organizer can read and remove someone's ticks, and another member can't" {
  play(() => {
    (olga, ann, bo) = (organizer(), member("Ann"), member("Bo"))
    id = start_order(olga)
    ask(ann, id, 2, ["Ham"])
    (for_bo, for_olga) = (eater_named(bo, id, "Ann"), eater_named(olga, id, "Ann"))
    expect for_bo.slices == 2 and for_bo.choice is none and not for_bo.may_remove
    expect bo.send(Server.answers.remove(id, Seen.of(each(for_bo, for_olga)))) fails e
      and e.kind is :forbidden
    expect for_olga.choice?.toppings == ["Ham"] and for_olga.may_remove
    olga.send(Server.answers.remove(id, Seen.of(for_olga)))
    expect ann.send(Server.orders.one(id)).eaters.is_empty()
  })
}

// ## Through the page

test "a member counts themselves in, finds their boxes, and counts themselves out" with test_tabs {
  play(() => {
    night = busy_night()
    tab = member("Di").open_tab(night.path())
    tab.click("One slice more")
    tab.click("Cheese")
    tab.click("Count me in")
    expect tab.is_visible("You're in for 3 slices")
    expect tab.texts(css(".my-slices .portions li")) == ["Box 2 3 × Cheese"]

    // The halves are now ham, olive, ham and cheese, and Di is last in line for each.
    tab.click("Change my answer")
    tab.click("Anything is fine")
    tab.click("Save")
    expect tab.texts(css(".my-slices .portions li")) == ["Box 1 2 × Ham", "Box 2 1 × Cheese"]
    expect tab.has_text(css(".my-slices"), "You ticked Cheese, Ham, Olive.")

    tab.click("Count me out")
    expect tab.is_visible("Count me in") and tab.texts(css(".stats dd")) == ["2", "3", "10", "6"]
  })
}

test "a mistake in an answer is explained" with test_tabs {
  play(() => {
    tab = member("Ann").open_tab("/orders/{start_order(organizer())}")
    tab.click("Count me in")
    expect tab.is_visible("Tick at least one topping.")
    tab.click("Ham")
    tab.type(css(".stepper input"), each("0", "25"))
    tab.click("Count me in")
    expect tab.is_visible("Ask for 1 to 24 slices.")
  })
}

test "a step from any number gives the nearest count that's allowed" with test_tabs {
  set_time_limit(2m)
  play(() => {
    tab = member("Ann").open_tab("/orders/{start_order(organizer())}")
    allowed = List.filled_by(24, i => i + 1)
    for typed in List.filled_by(30, i => i - 2) + [Int.min_value(), Int.max_value()] {
      for (button, step) in [("One slice fewer", -1), ("One slice more", 1)] {
        tab.type(css(".stepper input"), "{typed}")
        tab.click(button)
        nearest = allowed.min_by(count => (i128(typed) + step - count).abs())
        expect tab.value(css(".stepper input")).to_int() == nearest
      }
    }
  })
}

test "an answer is saved once, whatever the network does" with test_tabs {
  play(() => {
    tab = member("Ann").open_tab("/orders/{start_order(organizer())}")
    tab.click("Ham")
    tab.set_network(each(:lost_request(1), :lost_reply(1), :repeat(5s)))
    tab.click("Count me in")
    wait(45s)
    expect tab.is_visible("You're in for 2 slices")
    expect tab.texts(css(".stats dd")) == ["1", "1", "2", "6"]
  })
}

test "last time's answer is offered, but doesn't count until it's sent" with test_tabs {
  play(() => {
    night = busy_night()
    tab = night.bo.open_tab("/orders/{start_order(night.olga)}")
    expect tab.is_checked("Ham") and tab.is_checked("Olive") and not tab.is_checked("Cheese")
    expect tab.texts(css(".stats dd")) == ["0", "0", "0", "0"]
    tab.click("Count me in")
    expect tab.is_visible("You're in for 3 slices")
  })
}

test "last time's answer isn't offered if this menu has none of it" {
  play(() => {
    night = busy_night()
    id = start_order(night.olga, ["Olive", "Corn"])
    expect night.ann.send(Server.orders.one(id)).usual is none
    expect night.bo.send(Server.orders.one(id)).usual == Choice { slices: 3, toppings: ["Olive"] }
  })
}

test "last time's answer is the one to the newest order, whenever it was sent" {
  play(() => {
    (olga, ann) = (organizer(), member("Ann"))
    (first, second) = (start_order(olga), start_order(olga))
    ask(ann, second, 2, ["Ham"])
    ask(ann, first, 5, ["Olive"])
    expect ann.send(Server.orders.one(start_order(olga))).usual
      == Choice { slices: 2, toppings: ["Ham"] }
  })
}

test "last time's answer is only offered if it's to one of the 20 newest orders" {
  play(() => {
    (olga, dee) = (organizer(), member("Dee"))
    ask(dee, start_order(olga), 4, ["Olive"])
    for _ in 0..18 { _ = start_order(olga) }
    expect dee.send(Server.orders.one(start_order(olga))).usual
      == Choice { slices: 4, toppings: ["Olive"] }
    expect dee.send(Server.orders.one(start_order(olga))).usual is none
  })
}

test "last time's ticks are offered as the new menu spells them" with test_tabs {
  play(() => {
    (olga, cy) = (organizer(), member("Cy"))
    ask(cy, start_order(olga), 2, ["Ham", "Olive"])
    (toppings, ticks): (List<Topping>, List<Topping>) =
      each((["ham", "Olive"], ["ham", "Olive"]), (["HAM", "Cheese"], ["HAM"]))
    id = start_order(olga, toppings)
    tab = cy.open_tab("/orders/{id}")
    expect tab.value("Slices") == "2" and toppings.filter(it => tab.is_checked(it)) == ticks
    tab.click("Count me in")
    expect eater_named(cy, id, "Cy").choice == Choice { slices: 2, toppings: ticks }
  })
}

// ## Guests

test "a member brings a guest, changes their answer, and takes them out" with test_tabs {
  play(() => {
    night = busy_night()
    tab = night.ann.open_tab(night.path())
    tab.click("Add a guest")
    tab.type("Their name", "Gus")
    tab.click("Cheese")
    tab.click("Save guest")
    expect tab.texts(css(".my-guests li")) == ["Box 2 2 × Cheese"]
    expect tab.is_visible("You're in for 5 slices")
    expect eater_named(night.bo, night.id, "Gus").host == "Ann"

    tab.click("Change Gus")
    tab.click("One slice fewer")
    tab.click("Save guest")
    expect tab.texts(css(".tally.mine")) == ["Ann 5", "Gus 1"]

    tab.click("Remove Gus")
    tab.click("Take them out")
    expect tab.texts(css(".stats dd")) == ["2", "3", "10", "6"]
  })
}

test "a guest stays when an organizer takes their host's own answer out" {
  play(() => {
    night = busy_night()
    (id, olga, bo) = (night.id, night.olga, night.bo)
    bring(bo, id, "Gus", 2, ["Olive"])
    olga.send(Server.answers.remove(id, Seen.of(eater_named(olga, id, "Bo"))))
    gus = eater_named(bo, id, "Gus")
    expect gus.host == "Bo" and gus.is_mine
    summary = olga.send(Server.orders.one(id)).summary
    expect summary.pizzas == ["Whole Ham", "Whole Olive"]
    expect (summary.people, summary.slices, summary.spare) == (3, 9, 7)
  })
}

test "only their host changes a guest's answer, and only until the order closes" with test_tabs {
  play(() => {
    night = busy_night()
    (id, ann) = (night.id, night.ann)
    bring(ann, id, "Gus", 1, ["Cheese"])
    for other in [night.bo, night.olga] {
      expect give_seconds(other, id, "Gus") fails e
        and e.message == "Those are someone else's slices."
    }

    expect give_seconds(ann, id, "Ann") fails e and e.kind is :not_found
    close_order(night.olga, id)
    expect give_seconds(ann, id, "Gus") fails e and e.message.contains("has been closed")
    expect bring(ann, id, "Hal", 1, ["Ham"]) fails e and e.message.contains("has been closed")
    tab = ann.open_tab(night.path())
    expect tab.texts(css(".my-guests li")) == ["Box 2 1 × Cheese"]
    expect tab.count(css(".my-guests button")) == 0
  })
}

test "a full order takes nobody new, but those in it can still change their answers" {
  set_time_limit(5m)
  play(() => {
    (olga, ann) = (organizer(), member("Ann"))
    id = start_order(olga)
    ask(olga, id, 1, ["Ham"])
    for number in 1..=199 { bring(olga, id, "Guest {number}", 1, ["Ham"]) }
    expect ask(ann, id, 1, ["Ham"]) fails e and e.message.contains("can feed 200 people")
    expect bring(ann, id, "Gus", 1, ["Ham"]) fails e and e.message.contains("can feed 200 people")
    ask(olga, id, 2, ["Ham"])
    expect olga.send(Server.orders.one(id)).boxes.size == 26
  })
}
