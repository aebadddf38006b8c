import test_tabs { css }
import server/scenarios { kill, wait }
import ./club { member, organizer, start_order }
import ./main { play }
import ./orders

with scenarios

test "an organizer starts an order, and the next one begins from its menu" with test_tabs {
  play(() => {
    olga = organizer()
    tab = olga.open_tab("/")
    tab.click("Start an order")
    tab.type("Occasion", "Quiz night")
    tab.type("Slices in a pizza", "6")
    tab.type("Toppings on offer", "Ham, Fig, ham,")
    tab.click("Open it to the club")
    expect tab.is_visible("Monday, March 1, 2027 · organized by Olga")

    tab.click("Orders")
    tab.click("Start an order")
    expect tab.value("Occasion") == "" and tab.value("Slices in a pizza") == "6"
    expect tab.count(css(".chip")) == 2
    expect olga.send(Server.organizing.last_setup())?.toppings == ["Ham", "Fig"]
  })
}

test "a mistake in a new order is explained" with test_tabs {
  play(() => {
    tab = organizer().open_tab("/new-order")
    tab.type("Occasion", "Quiz night")
    tab.click("Open it to the club")
    expect tab.is_visible("List from 1 to 20 toppings.")

    tab.click("+ Ham")
    tab.type("Date", "2027-02-27")
    tab.click("Open it to the club")
    expect tab.is_visible("That date has already passed.")

    tab.type("Date", "2027-02-28")  // It's still that day in Hawaii.
    tab.type("Slices in a pizza", "7")
    tab.click("Open it to the club")
    expect tab.is_visible("Choose an even number up to 24, so a pizza can be halved.")

    tab.type("Slices in a pizza", "8")
    tab.click("Open it to the club")
    expect tab.texts(css("h1")) == ["Quiz night"]
  })
}

test "an order is started once, even if the reply is lost" with test_tabs {
  play(() => {
    olga = organizer()
    tab = olga.open_tab("/new-order")
    tab.type("Occasion", "Quiz night")
    tab.click("+ Ham")
    tab.set_network(:lost_reply(1))
    tab.click("Open it to the club")
    wait(45s)
    expect olga.send(Server.orders.list()).size == 1
  })
}

test "a member isn't offered a new order, and can't start one" with test_tabs {
  play(() => {
    ann = member("Ann")
    expect not ann.open_tab("/").is_visible("Start an order")
    expect start_order(ann) fails e and e.message == "Only an organizer can do that."
  })
}
