import test_tabs { css }
import server/scenarios
import ./account { joined }
import ./club { ask, bring, busy_night, close_order, member, organizer, start_order }
import ./main { play }
import ./organizing
import ./setup { Setup }
import ./state { game_night }

with scenarios

fn night_in_march(day: Int) -> Setup {
  usual = Setup(game_night())
  Setup { ..usual, title: "March {day}", date: usual.date.with_day(day) }
}

test "open orders are listed soonest first, with their totals and your own slices" with test_tabs {
  play(() => {
    night = busy_night()
    bring(night.bo, night.id, "Gus", 24, ["Cheese"])
    for day in [9, 2] {
      _ = night.olga.send(Server.organizing.start(night_in_march(day)))
    }

    tab = night.bo.open_tab("/")
    expect tab.texts(css(".open h3")) == ["March 2", "Game night", "March 9"]
    expect tab.texts(css(".totals"))
      == ["No answers yet", "5 pizzas for 4 people", "No answers yet"]
    expect tab.texts(css(".night .badge"))
      == ["Add your slices", "3 slices for you", "Add your slices"]
    expect tab.count(css(".pizza")) == 4 and tab.has_text(css(".open"), "+1")
  })
}

test "closed orders come in pages, and never push an open one off the screen" with test_tabs {
  play(() => {
    olga = organizer()
    for day in 1..=8 {
      id = olga.send(Server.organizing.start(night_in_march(day)))
      ask(olga, id, 1, ["Ham"])
      if day > 1 { close_order(olga, id) }
    }

    tab = olga.open_tab("/")
    expect tab.texts(css(".open h3")) == ["March 1"]
    expect tab.texts(css(".closed h3")) == [8, 7, 6, 5, 4, 3].map(day => "March {day}")
    tab.click("Older orders")
    expect tab.texts(css(".closed h3")) == ["March 2"] and not tab.is_visible("Older orders")
  })
}

test "closed orders are listed by when they were started, and not when they closed" with test_tabs {
  play(() => {
    (olga, ann) = (organizer(), member("Ann"))
    party = olga.send(Server.organizing.start(Setup { ..Setup(game_night()), title: "Party" }))
    ask(ann, party, 5, ["Ham"])
    for _ in 0..6 {
      id = start_order(olga)
      ask(olga, id, 1, ["Ham"])
      close_order(olga, id)
    }

    close_order(olga, party)
    tab = ann.open_tab("/")
    expect tab.texts(css(".night h3")) == List.filled(6, Text("Game night"))
    tab.click("Older orders")
    expect tab.texts(css(".night h3")) == ["Party"]
  })
}

test "an organizer is told of newcomers until they're let in or turned away" with test_tabs {
  play(() => {
    _ = (joined("Di"), joined("Mal"))
    tab = organizer().open_tab("/")
    tab.click("2 people are waiting to be let in.")
    tab.click("Turn mal@example.com away")
    tab.click("Orders")
    expect tab.is_visible("1 person is waiting to be let in.")
  })
}
