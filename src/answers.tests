import server/scenarios { anonymous, kill, start }
import ./account { joined }
import ./club { ask, eater_named, first_choice, member, organizer, start_order }
import ./main { play }
import ./orders

with scenarios

test "a member answers, changes their mind, and withdraws" {
  play(() => {
    (id, ann) = (start_order(organizer()), member("Ann"))
    ask(ann, id, 2, ["Ham"])
    ask(ann, id, 3, ["Olive", "Tuna", "Cheese", "Olive"])
    kill()
    start([])
    expect eater_named(ann, id, "Ann").choice == Choice { slices: 3, toppings: ["Cheese", "Olive"] }
    ann.send(Server.answers.remove(id, Seen.of(eater_named(ann, id, "Ann"))))
    expect ann.send(Server.orders.one(id)).eaters.is_empty()
  })
}

test "an answer needs a member, an order, and a topping that's on its menu" {
  play(() => {
    (id, ann) = (start_order(organizer()), member("Ann"))
    expect anonymous().send(first_choice(id, 1, ["Ham"])) fails e and e.kind is :signed_out
    expect joined("Mal").send(first_choice(id, 1, ["Ham"])) fails e and e.kind is :forbidden
    expect ann.send(first_choice("missing", 1, ["Ham"])) fails e and e.kind is :not_found
    expect ann.send(first_choice(id, 1, ["Tuna"])) fails e and e.message.contains("on the menu")
  })
}

test "a screen that's behind can't overwrite or remove a newer answer" {
  play(() => {
    (id, ann) = (start_order(organizer()), member("Ann"))
    ask(ann, id, 2, ["Ham"])
    as_it_was = eater_named(ann, id, "Ann")
    ask(ann, id, 3, ["Ham"])
    expect ann.send(first_choice(id, 1, ["Olive"])) fails e and e.code == "changed_elsewhere"
    expect ann.send(Server.answers.remove(id, Seen.of(as_it_was))) fails e
      and e.code == "changed_elsewhere"
  })
}

test "an organizer can read and remove someone's ticks, and another member can't" {
  play(() => {
    (olga, ann, bo) = (organizer(), member("Ann"), member("Bo"))
    id = start_order(olga)
    ask(ann, id, 2, ["Ham"])
    (for_bo, for_olga) = (eater_named(bo, id, "Ann"), eater_named(olga, id, "Ann"))
    expect for_bo.slices == 2 and for_bo.choice is none and not for_bo.may_remove
    expect bo.send(Server.answers.remove(id, Seen.of(each(for_bo, for_olga)))) fails e
      and e.kind is :forbidden
    expect for_olga.choice?.toppings == ["Ham"] and for_olga.may_remove
    olga.send(Server.answers.remove(id, Seen.of(for_olga)))
    expect ann.send(Server.orders.one(id)).eaters.is_empty()
  })
}
