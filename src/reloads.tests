// What an organizer has entered is still there when they come back to it.
import test_tabs { BrowserTab, css }
import server/scenarios
import ./club { ask, busy_night, close_order, closed_night, organizer, start_order }
import ./main { play }
import ./organizing

with scenarios, test_tabs

test "the toppings of a new order outlast a reload" {
  play(() => {
    olga = organizer()
    tab = olga.open_tab("/new-order")
    tab.type("Toppings on offer", "Fig, Nduja,")
    tab.reload()
    expect tab.count(css(".chip")) == 2
    tab.type("Occasion", "Quiz night")
    tab.click("Open it to the club")
    expect olga.send(Server.organizing.last_setup())?.toppings == ["Fig", "Nduja"]
  })
}

type Detour = reload | link_and_back | another_address

fn take_detour(tab: BrowserTab, detour: Detour) {
  address = tab.address()
  match detour {
    :reload => tab.reload()
    :link_and_back => {
      tab.click("People")
      tab.back()
    }
    :another_address => {
      tab.visit("/account")
      tab.visit(address)
    }
  }
}

test "every field of an order's form outlasts any detour, until it's saved" {
  play(() => {
    olga = organizer()
    id = start_order(olga)
    (path, save) = each(("/new-order", "Open it to the club"), ("/orders/{id}/edit", "Save"))
    tab = olga.open_tab(path)
    tab.type("Occasion", "Quiz night")
    tab.type("Date", "2027-04-01")
    tab.type("Slices in a pizza", "6")
    tab.click("Remove: Ham")
    tab.type("Toppings on offer", "Fig,")
    tab.click("+ Vegan")
    tab.type("Pizzeria", "Luigi's")
    tab.type("Note to members", "Bring cash")
    take_detour(tab, each(:reload, :link_and_back, :another_address))
    tab.click(save)

    saved = olga.send(Server.organizing.last_setup()) else panic("there's an order")
    expect (saved.title, "{saved.date}", saved.slices_per_pizza) == ("Quiz night", "2027-04-01", 6)
    expect saved.toppings == ["Cheese", "Olive", "Fig", "Vegan"]
    expect saved.pizzeria == "Luigi's" and saved.note == "Bring cash"
    tab.visit("/new-order")
    expect tab.value("Occasion") == ""
  })
}

test "an order's form forgets what was typed at Never mind" {
  play(() => {
    olga = organizer()
    id = start_order(olga)
    (path, title) = each(("/new-order", ""), ("/orders/{id}/edit", "Game night"))
    tab = olga.open_tab(path)
    tab.type("Occasion", "Quiz night")
    tab.click("+ Vegan")
    tab.click("Never mind")
    tab.visit(path)
    expect tab.value("Occasion") == title and tab.count(css(".chip")) == 3
  })
}

test "a bill that's being typed outlasts a reload, but not Cancel" {
  play(() => {
    night = closed_night()
    tab = night.olga.open_tab(night.path())
    tab.click("Enter the bill")
    tab.type("Pizzas", "30")
    tab.type("How to pay (optional)", "Cash to Olga")
    tab.reload()
    tab.click("Enter the bill")
    expect tab.value("Pizzas") == "30" and tab.value("How to pay (optional)") == "Cash to Olga"
    tab.click("Cancel")
    tab.click("Enter the bill")
    expect tab.value("Pizzas") == ""
  })
}

test "the lines that have been read to the pizzeria stay ticked, on that ticket alone" {
  play(() => {
    night = busy_night()
    other = start_order(night.olga)
    ask(night.ann, other, 8, ["Ham"])
    for id in [night.id, other] { close_order(night.olga, id) }
    (ham, olive) =
      (css(".ticket label:first-of-type input"), css(".ticket label:last-of-type input"))

    tab = night.olga.open_tab("{night.path()}?show=ticket")
    for line in [olive, ham, olive] { tab.click(line) }
    tab.click("Boxes")
    tab.click("For the pizzeria")
    take_detour(tab, each(:reload, :link_and_back, :another_address))
    expect tab.is_checked(ham) and not tab.is_checked(olive)
    tab.visit("/orders/{other}?show=ticket")
    expect not tab.is_checked(ham)
  })
}
