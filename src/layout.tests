// Each screen fits its window and keeps its buttons within reach, even with the longest names that
// are allowed. These tests need Chromium.
import calls { Seen }
import test_tabs { BrowserTab, css }
import server/scenarios
import ./club {
  ask, billed_night, bring, close_order, closed_night, member, organizer, payer_named, rename,
  set_bill, start_order,
}
import ./main { play }
import ./organizing
import ./payments
import ./setup { Setup }
import ./state { game_night }

with scenarios, test_tabs

test "a guest's long name leaves their buttons on a phone's screen" {
  set_time_limit(2m)
  play(() => {
    (olga, name) = (organizer(), "bartholomew.featherstonehaugh@students.example.com")
    id = start_order(olga)
    bring(olga, id, name, 2, ["Ham"])
    tab = olga.open_tab("/orders/{id}")
    tab.resize(390, 800)
    button = tab.bounding_box("Remove {name}")
    expect button.x + button.width <= 390.0
  })
}

test "a member's buttons are in sight beside the bill, on a tablet or a laptop" {
  set_time_limit(2m)
  play(() => {
    night = billed_night()
    night.record("Bo", :payment, 99.00)
    tab = night.olga.open_tab("{night.path()}?show=payments")
    for width in [600, 900, 1024, 1100, 1280] {
      tab.resize(width, 800)
      button = tab.bounding_box("Entries: bo@example.com")
      expect button.x + button.width <= F64(width)
    }
  })
}

test "a latecomer's buttons are large enough for a thumb, and stay put after the first tap" {
  set_time_limit(2m)
  play(() => {
    night = closed_night()
    tab = member("Dee").open_tab(night.path())
    tab.resize(360, 740)
    before = tab.bounding_box("Take one Olive from box 2")
    tab.click("Take one Olive from box 2")
    expect tab.bounding_box("Take one Olive from box 2") == before
    for button in [before, tab.bounding_box("Put one back: Olive, box 2")] {
      expect button.height >= 44.0 and button.width >= 44.0 and button.x + button.width <= 360.0
    }
  })
}

fn too_wide(tab: BrowserTab, addresses: [Text]) -> List<Text> {
  addresses.filter(address => {
    tab.visit(address)
    tab.overflows_horizontally(css("html"))
  })
}

test "every screen fits a phone when each text is as long as it can be" {
  set_time_limit(5m)
  play(() => {
    (olga, left, right) = (organizer(), "W".repeat(40), "M".repeat(40))
    ann = member("Ann")
    for (who, name) in [(olga, "Olga"), (ann, "Ann")] { rename(who, name, "W".repeat(100)) }

    id = olga.send(Server.organizing.start(Setup {
      ..Setup(game_night([left, right])),
      title: "W".repeat(80),
      pizzeria: "W".repeat(300),
      note: "W".repeat(300),
    }))

    ask(olga, id, 2, [left])
    bring(olga, id, "M".repeat(100), 2, [right])

    (tab, order) = (olga.open_tab("/"), "/orders/{id}")
    tab.resize(390, 800)
    while_open = too_wide(tab, [
      "/",
      "/new-order",
      "/people",
      "/account",
      order,
      "{order}?show=eaters",
      "{order}/edit",
    ])
    close_order(olga, id)
    once_closed = too_wide(tab, ["/", order, "{order}?show=ticket"])

    club.take_slice(ann, id, 1, left)
    anns = ann.open_tab(order)
    anns.resize(390, 800)
    expect too_wide(anns, [order, "{order}?show=eaters"]) == []
    club.put_back(ann, id, 1, left)

    set_bill(olga, id, 99_999.99, 99_999.99, "W".repeat(200))
    seen = Seen.of(payer_named(olga, id, "W".repeat(100)).standing)
    olga.send(Server.payments.record(seen, :payment, 99_999.99))
    expect while_open + once_closed + too_wide(tab, ["/", order, "{order}?show=payments"]) == []
    button = tab.bounding_box("Entries: olga@example.com")
    expect button.x + button.width <= 390.0
    tab.click("Entries: olga@example.com")
    expect not tab.overflows_horizontally(css("dialog.payer"))
  })
}
