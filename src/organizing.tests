import test_tabs { css }
import server/scenarios { TestClient, becomes_true, wait }
import ../share/menu { Choice, Topping }
import ./account { joined }
import ./club {
  ask, busy_night, call_off, close_order, member, organizer, set_toppings, start_order,
}
import ./main { play }
import ./people { invited }
import ./state { game_night }
import ./orders
import ./overview

with scenarios

test "an organizer starts an order, and the next one begins from its menu" with test_tabs {
  play(() => {
    olga = organizer()
    tab = olga.open_tab("/")
    tab.click("Start an order")
    tab.type("Occasion", "Quiz night")
    tab.type("Slices in a pizza", "6")
    tab.type("Toppings on offer", "Ham, Fig, ham,")
    tab.click("Open it to the club")
    expect tab.is_visible("Monday, March 1, 2027 · organized by Olga")

    tab.click("Orders")
    tab.click("Start an order")
    expect tab.value("Occasion") == "" and tab.value("Slices in a pizza") == "6"
    expect tab.count(css(".chip")) == 2
    expect olga.send(Server.organizing.last_setup())?.toppings == ["Ham", "Fig"]
  })
}

test "a mistake in a new order is explained" with test_tabs {
  play(() => {
    tab = organizer().open_tab("/new-order")
    tab.type("Occasion", "Quiz night")
    tab.click("Open it to the club")
    expect tab.is_visible("List from 1 to 20 toppings.")

    tab.click("+ Ham")
    tab.type("Date", "2027-02-27")
    tab.click("Open it to the club")
    expect tab.is_visible("That date has already passed.")

    tab.type("Date", "2027-02-28")  // It's still that day in Hawaii.
    tab.type("Slices in a pizza", "7")
    tab.click("Open it to the club")
    expect tab.is_visible("Choose an even number up to 24, so a pizza can be halved.")

    tab.type("Slices in a pizza", "8")
    tab.click("Open it to the club")
    expect tab.texts(css("h1")) == ["Quiz night"]
  })
}

test "an order is started once, even if the reply is lost" with test_tabs {
  play(() => {
    olga = organizer()
    tab = olga.open_tab("/new-order")
    tab.type("Occasion", "Quiz night")
    tab.click("+ Ham")
    tab.set_network(:lost_reply(1))
    tab.click("Open it to the club")
    wait(45s)
    expect olga.send(Server.overview.list(none)).open.size == 1
  })
}

test "a member isn't offered a new order, and can't start one" with test_tabs {
  play(() => {
    ann = member("Ann")
    expect not ann.open_tab("/").is_visible("Start an order")
    expect start_order(ann) fails e and e.message == "Only an organizer can do that."
  })
}

test "the pizzas follow a change of size, even after the order's date" with test_tabs {
  play(() => {
    night = busy_night()
    wait(168h)
    tab = night.olga.open_tab(night.path())
    tab.click("Edit")
    tab.type("Slices in a pizza", "12")
    tab.click("Save")
    expect tab.texts(css(".tallies")) == ["Ham Ann 5 Bo 1", "Olive Cy 2 Bo 2 Spare 2"]
  })
}

test "a topping can leave the menu, unless it's all that someone would eat" {
  play(() => {
    night = busy_night()
    expect set_toppings(night.olga, night.id, ["Ham", "Corn"]) fails e
      and e.message.starts_with("That leaves nothing for Cy.")
    ask(night.cy, night.id, 2, ["Olive", "Ham"])
    set_toppings(night.olga, night.id, ["Ham", "Corn"])
    expect night.cy.send(Server.orders.one(night.id)).summary.pizzas == ["Whole Ham", "Whole Ham"]

    // A second organizer's form was opened before that change.
    expect set_toppings(organizer("Otto"), night.id, ["Ham"]) fails e
      and e.code == "changed_elsewhere"
  })
}

test "respelling a topping doesn't take away the ticks that it has" {
  play(() => {
    (olga, ann) = (organizer(), member("Ann"))
    id = start_order(olga)
    ask(ann, id, 4, ["Cheese", "Olive"])
    ask(olga, id, 4, ["Ham", "Olive"])
    expect set_toppings(olga, id, ["Cheese", "Ham", "olive"]) fails e
      and e.message == "People have ticked “Olive”, so keep that spelling."
    expect ann.send(Server.orders.one(id)).boxes[0].left.topping == "Olive"
  })
}

// A reader would take all of these for one topping.
const spellings: List<Topping> = [
  "Hot jalapeño",
  "HOT JALAPEÑO",
  "Hot jalapen\u{303}o",
  "Hot  jalapeño",
  "Hot\u{a0}jalapeño",
]

test "however a ticked topping is spelled in an edit, the menu has it once and its tick counts" {
  play(() => {
    olga = organizer()
    for ticked in spellings {
      id = start_order(olga, [ticked, "Ham"])
      ask(olga, id, 1, [ticked, "Ham"])
      for other in spellings {
        // It's replaced, listed twice, taken off, put back, and spelled as it first was.
        menus: List<List<Topping>> = [
          [other, "Ham"],
          [other, ticked, "Ham"],
          ["Ham"],
          [other, "Ham"],
          [ticked, "Ham"],
        ]
        for toppings in menus {
          change = Edit.of(olga.send(Server.organizing.setup_of(id)), Setup(game_night(toppings)))
          status = olga.post_call(Server.organizing.update(id, change)).status()
          order = olga.send(Server.orders.one(id))
          offered = order.details.menu.toppings
          expect offered.size <= 2 and order.boxes[0].left.topping == offered[0]
          expect status == if toppings[0] == ticked or toppings[0] == "Ham" { 200 } else { 400 }
        }
      }
    }
  })
}

test "however two menus spell a topping, a last answer's tick carries over, and no other" {
  play(() => {
    olga = organizer()
    for ticked in spellings {
      for other in spellings {
        ask(olga, start_order(olga, [ticked]), 3, [ticked])
        id = start_order(olga, ["Hot jalapeno", other])
        expect olga.send(Server.orders.one(id)).usual == Choice { slices: 3, toppings: [other] }
      }
    }
  })
}

test "a tick that hasn't been sent outlasts a respelling, and can still be taken back"
    with test_tabs {
  set_time_limit(2m)
  play(() => {
    (olga, ann, is_for_guest) = (organizer(), member("Ann"), each(false, true))
    id = start_order(olga)
    if is_for_guest { ask(ann, id, 1, ["Cheese"]) }
    tab = ann.open_tab("/orders/{id}")
    if is_for_guest {
      tab.click("Add a guest")
      tab.type("Their name", "Gus")
    }

    for topping in ["Ham", "Olive"] { tab.click(topping) }
    (is_behind, unticks) = each((true, false), (false, false), (false, true))
    send = if is_for_guest { "Save guest" } else { "Count me in" }
    if is_behind {
      tab.set_network(:late_request(1s))
      tab.click(send)
    }

    set_toppings(olga, id, ["Cheese", "ham", "Olive"])
    wait(3s)
    if not is_behind {
      expect tab.is_checked("ham")
      if unticks { tab.click("ham") }
      tab.click(send)
    }

    ticks: List<Topping> = if unticks { ["Olive"] } else { ["ham", "Olive"] }
    expect club.eater_named(ann, id, if is_for_guest { "Gus" } else { "Ann" }).choice
      == Choice { slices: 2, toppings: ticks }
  })
}

test "a topping that nobody has ticked can be respelled" {
  play(() => {
    night = busy_night()
    set_toppings(night.olga, night.id, ["CHEESE", "Ham", "Olive"])
    expect night.olga.send(Server.organizing.setup_of(night.id)).toppings[0] == "CHEESE"
  })
}

test "an order can't be moved into the past, or called off from a screen that's behind" {
  play(() => {
    olga = organizer()
    (id, saved) = (start_order(olga), Setup(game_night()))
    last_month = Setup { ..saved, date: saved.date.plus_months(-1) else panic("that's a date") }
    expect olga.send(Server.organizing.update(id, Edit.of(saved, last_month))) fails e
      and e.message == "That date has already passed."

    unanswered = olga.send(Server.orders.one(id)).summary
    ask(member("Ann"), id, 2, ["Ham"])
    expect olga.send(Server.organizing.cancel(Seen.of(unanswered))) fails e
      and e.code == "changed_elsewhere"
  })
}

test "only an organizer edits or calls off an order, and only while it's open" {
  play(() => {
    night = busy_night()
    expect set_toppings(night.ann, night.id, ["Ham", "Olive"]) fails e and e.kind is :forbidden
    expect call_off(night.ann, night.id) fails e and e.kind is :forbidden
    close_order(night.olga, night.id)
    expect set_toppings(night.olga, night.id, ["Ham", "Olive"]) fails e
      and e.message.contains("closed")
    expect call_off(night.olga, night.id) fails e and e.message.contains("closed")
  })
}

test "calling off an order tells whoever is looking at it, and leaves other orders" with test_tabs {
  play(() => {
    night = busy_night()
    other = start_order(night.olga)
    ask(night.ann, other, 1, ["Ham"])
    (olga, ann) = (night.olga.open_tab(night.path()), night.ann.open_tab(night.path()))
    olga.click("Call it off")
    expect olga.is_visible("It will be deleted, with its 3 answers.")
    olga.click("Delete it")
    expect olga.address() == "/"
    expect becomes_true(
      5s,
      () => ann.is_visible("There's no such order. It may have been called off."),
    )
    expect night.ann.send(Server.orders.one(other)).summary.people == 1
  })
}

test "an organizer sees which members have yet to answer" with test_tabs {
  play(() => {
    (night, di, _) = (busy_night(), member("Di"), joined("Mal"))
    night.olga.send(Server.people.set_disabled(invited("Ed").1, true))
    tab = night.olga.open_tab(night.path())
    expect tab.texts(css(".yet-to-answer p")) == ["Admin, Di, Olga"]
    ask(di, night.id, 1, ["Ham"])
    expect becomes_true(5s, () => tab.texts(css(".yet-to-answer p")) == ["Admin, Olga"])
    expect not di.open_tab(night.path()).is_visible("Yet to answer")
  })
}

test "a member whose topping leaves the menu as they answer is asked for another" with test_tabs {
  play(() => {
    olga = organizer()
    id = start_order(olga)
    tab = member("Ann").open_tab("/orders/{id}")
    tab.click("Olive")
    set_toppings(olga, id, ["Ham", "Corn"])
    wait(2s)
    tab.click("Count me in")
    expect tab.is_visible("Nothing that you ticked is on the menu now. Tick another topping.")
    tab.click("Corn")
    tab.click("Count me in")
    expect tab.has_text(css(".my-slices"), "You ticked Corn.")
  })
}
