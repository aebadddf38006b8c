import calls { Seen }
import test_tabs { css }
import server/scenarios { becomes_true, wait }
import ./answers
import ./club { ask, bring, busy_night, member, organizer, start_order }
import ./main { play }
import ./people { invited }

test "a new club has no orders, and a sign-out clears every tab" with scenarios, test_tabs {
  play(() => {
    (ann, _) = invited("Ann")
    tab = ann.open_tab("/")
    expect tab.is_visible("No order is open right now.")
    ann.open_tab("/").click("Sign out")
    expect tab.is_visible("Sign in") and not tab.is_visible("No order is open right now.")
  })
}

test "an order that nobody has answered has no pizzas" with scenarios, test_tabs {
  play(() => {
    olga = organizer()
    tab = olga.open_tab("/orders/{start_order(olga)}")
    expect tab.texts(css(".stats dd")) == ["0", "0", "0", "0"]
    expect tab.is_visible("The pizzas will appear here as people answer.")
  })
}

test "the boxes show who eats from them, and follow other people's answers"
    with scenarios, test_tabs {
  play(() => {
    night = busy_night()
    tab = night.bo.open_tab(night.path())
    expect tab.texts(css(".stats dd")) == ["2", "3", "10", "6"]
    expect tab.texts(css(".box h3")) == ["Box 1 Whole Ham", "Box 2 Whole Olive"]
    expect tab.texts(css(".tallies")) == ["Ann 5 Bo 1 Spare 2", "Cy 2 Bo 2 Spare 4"]
    expect tab.texts(css(".tally.mine")) == ["Bo 1", "Bo 2"]

    ask(night.olga, night.id, 1, ["Cheese"])
    expect becomes_true(5s, () => tab.texts(css(".stats dd")) == ["2", "4", "11", "5"])
    expect tab.texts(css(".box h3")) == ["Box 1 Whole Ham", "Box 2 Half Olive, half Cheese"]
    expect tab.texts(css(".tallies"))[1..] == ["Olive Cy 2 Bo 2", "Cheese Olga 1 Spare 3"]
  })
}

test "each slice is drawn with its topping and its eater" with scenarios, test_tabs {
  play(() => {
    night = busy_night()
    ask(night.olga, night.id, 1, ["Cheese"])
    tab = night.bo.open_tab(night.path())
    expect tab.count(css(".slice")) == 16 and tab.count(css(".slice.spare")) == 5
    expect tab.texts(css(".slice text")).join(" ") == "An An An An An Bo Cy Cy Bo Bo Ol"
    expect tab.texts(css(".slice.mine text")) == ["Bo", "Bo", "Bo"]

    // Each eighth of the circle has one slice in each of the two boxes.
    for eighth in 0..8 {
      expect tab.count(css(".slice[transform^='rotate(-{eighth * 45 + 22}.5)']")) == 2
    }

    // There are three pieces on a slice, and only olives are drawn as rings here.
    expect tab.count(css(".slice circle[stroke]")) == 4 * 3
    expect tab.count(css(".slice.spare circle[stroke]")) == 0
  })
}

test "everyone sees who eats what, and an organizer also sees their ticks"
    with scenarios, test_tabs {
  play(() => {
    night = busy_night()
    (bo, olga) = (night.bo.open_tab(night.path()), night.olga.open_tab(night.path()))
    for tab in [bo, olga] {
      tab.click("Who eats what")
      expect tab.texts(css("tbody strong")) == ["Ann", "Bo", "Cy"]
      expect tab.texts(css("tbody tr > :nth-child(2)")) == ["5", "3", "2"]
      expect tab.texts(css("tbody li"))
        == ["Box 1 5 × Ham", "Box 1 1 × Ham", "Box 2 2 × Olive", "Box 2 2 × Olive"]
    }

    expect bo.texts(css("tbody small")) == ["Ticked Ham, Olive"] and not bo.is_visible("Remove Ann")
    expect olga.texts(css("tbody small")) == ["Ticked Ham", "Ticked Ham, Olive", "Ticked Olive"]
    olga.click("Remove Ann")
    olga.click("Take them out")

    // Olive now goes first. Bo's last slice is a tie, which ham wins by its place on the menu.
    expect olga.texts(css("tbody li")) == ["Box 1 2 × Olive", "Box 1 1 × Ham", "Box 1 2 × Olive"]
  })
}

test "a huge order's later boxes are only drawn when they're asked for" with scenarios, test_tabs {
  set_time_limit(2m)
  play(() => {
    (olga, mal) = (organizer(), member("Mal"))
    id = start_order(olga)
    for number in 1..=21 { bring(mal, id, "Guest {number}", 24, ["Ham"]) }
    tab = olga.open_tab("/orders/{id}")
    expect tab.count(css(".box")) == 60
    tab.click("Show all 63 boxes")
    expect tab.count(css(".box")) == 63 and not tab.is_visible("Show all 63 boxes")
  })
}

test "once an order is large, more guests add little to anyone else's screens"
    with scenarios, test_tabs {
  set_time_limit(5m)
  play(() => {
    (olga, mal) = (organizer(), member("Mal"))
    id = start_order(olga)
    addresses: List<Text> = ["/", "/orders/{id}", "/orders/{id}?show=eaters"]
    var sizes = List<List<Int>>()
    for _ in 0..2 {
      for _ in 0..50 { bring(mal, id, "Gus", 24, ["Ham"]) }
      sizes.push(addresses.map(address => {
        tab = olga.open_tab(address)
        elements = tab.count(css("*"))
        tab.close()
        elements
      }))
    }

    for i in 0..addresses.size { expect sizes[1][i] - sizes[0][i] < 50 }
  })
}

// ## Searching who eats what

test "a search keeps its box when the order drops to ten people" with scenarios, test_tabs {
  play(() => {
    (night, dee) = (busy_night(), member("Dee"))
    ask(dee, night.id, 1, ["Ham"])
    for _ in 0..7 { bring(night.bo, night.id, "Gus", 1, ["Ham"]) }
    tab = night.cy.open_tab("{night.path()}?show=eaters")
    tab.type("Find someone", "Ann")
    dee.open_tab(night.path()).click("Count me out")
    wait(2s)
    expect tab.texts(css(".stats dd"))[1] == "10" and tab.texts(css("tbody strong")) == ["Ann"]
    expect tab.is_visible("Find someone") and tab.value("Find someone") == "Ann"
    tab.type("Find someone", "")
    expect becomes_true(2s, () => tab.count(css("tbody strong")) == 10)
  })
}

test "as people come and go, everyone is listed unless the search can be seen"
    with scenarios, test_tabs {
  set_time_limit(5m)
  play(() => {
    olga = organizer()
    id = start_order(olga)
    for n in 1..=11 { bring(olga, id, "Gus {n}", 1, ["Ham"]) }
    tab = olga.open_tab("/orders/{id}?show=eaters")
    search = each("Gus 1", "nobody", " ", "")
    tab.type("Find someone", search)

    // The first change may come before the search has been applied.
    wait(each(0s, 1s))
    var people = 11
    for next in [10, 11, 2, 0, 1] {
      for _ in next..people {
        olga.send(Server.answers.remove(id, Seen.of(olga.send(Server.orders.one(id)).eaters[0])))
      }

      for _ in people..next { bring(olga, id, "Hal", 1, ["Ham"]) }
      people = next
      wait(2s)
      if people > 10 or search != "" {
        expect tab.is_visible("Find someone") and tab.value("Find someone") == search
      } else {
        expect not tab.is_visible("Find someone") and tab.count(css("tbody strong")) == people
      }
    }
  })
}
