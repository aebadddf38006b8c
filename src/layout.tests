// The page can still be used with the longest names that are allowed. These tests need Chromium.
import calls { Edit }
import test_tabs { BrowserTab, css }
import server/scenarios
import ./account
import ./club { ask, bring, close_order, member, organizer, start_order }
import ./main { play }
import ./organizing
import ./setup { Setup }
import ./state { game_night }

with scenarios, test_tabs

test "a guest's long name leaves their buttons on a phone's screen" {
  set_time_limit(2m)
  play(() => {
    (olga, name) = (organizer(), "bartholomew.featherstonehaugh@students.example.com")
    id = start_order(olga)
    bring(olga, id, name, 2, ["Ham"])
    tab = olga.open_tab("/orders/{id}")
    tab.resize(390, 800)
    button = tab.bounding_box("Remove {name}")
    expect button.x + button.width <= 390.0
  })
}

fn too_wide(tab: BrowserTab, addresses: [Text]) -> List<Text> {
  addresses.filter(address => {
    tab.visit(address)
    tab.overflows_horizontally(css("html"))
  })
}

test "every screen fits a phone when each text is as long as it can be" {
  set_time_limit(5m)
  play(() => {
    (olga, left, right) = (organizer(), "W".repeat(40), "M".repeat(40))
    for (who, name) in [(olga, "Olga"), (member("Ann"), "Ann")] {
      _ = who.send(Server.account.rename(Edit<Text>.of(name, "W".repeat(100))))
    }

    id = olga.send(Server.organizing.start(Setup {
      ..Setup(game_night([left, right])),
      title: "W".repeat(80),
      pizzeria: "W".repeat(300),
      note: "W".repeat(300),
    }))

    ask(olga, id, 2, [left])
    bring(olga, id, "M".repeat(100), 2, [right])

    (tab, order) = (olga.open_tab("/"), "/orders/{id}")
    tab.resize(390, 800)
    while_open = too_wide(tab, [
      "/",
      "/new-order",
      "/people",
      "/account",
      order,
      "{order}?show=eaters",
      "{order}/edit",
    ])
    close_order(olga, id)
    expect while_open + too_wide(tab, ["/", order, "{order}?show=ticket"]) == []
  })
}
