import test_tabs { css }
import server/scenarios { becomes_true, kill, start }
import ./club { ask, billed_night, close_order, closed_night, removal, set_bill, start_order }
import ./main { play }
import ./people { id_of }

with scenarios, test_tabs

test "an unpaid order stays on the first screen however old it is, until it's settled" {
  play(() => {
    first = billed_night()
    (second, olga) = (first.again_with_guests(), first.olga)
    for _ in 0..30 {
      id = start_order(olga)
      ask(first.bo, id, 1, ["Ham"])
      close_order(olga, id)
    }

    (bos, olgas) = (first.bo.open_tab("/"), olga.open_tab("/"))
    expect bos.texts(css(".debts .badge")) == ["You owe 4.00", "You owe 11.00"]
    expect bos.count(css(".debts.club")) == 0 and olgas.count(css(".debts.mine")) == 0
    expect olgas.texts(css(".debts p span"))
      == ["26.00 to collect", "0.00 to hand back", "36.00 to collect", "0.00 to hand back"]

    olga.send(Server.people.set_disabled(id_of(olga, "Cy"), true))
    for name in ["Ann", "Bo", "Cy"] { second.settle(name) }
    expect becomes_true(5s, () => bos.texts(css(".debts .badge")) == ["You owe 11.00"])
    expect becomes_true(5s, () => {
      olgas.texts(css(".debts p span")) == ["36.00 to collect", "0.00 to hand back"]
    })

    for tab in [bos, olgas] { tab.click(css(".debts a")) }
    expect bos.address() == first.path() and bos.is_visible("You owe 11.00")
    expect olgas.is_visible("Collect 8.00: cy@example.com")
  })
}

test "nothing is offset, between orders or between members" {
  play(() => {
    first = billed_night()
    second = first.again_with_guests()
    first.record("Bo", :payment, 15.00)
    first.record("Ann", :payment, 13.00)
    first.settle("Cy")
    expect second.bo.open_tab("/").texts(css(".debts .badge"))
      == ["You owe 4.00", "You get back 4.00"]
    expect first.olga.open_tab("/").texts(css(".debts li:last-child p span"))
      == ["4.00 to collect", "4.00 to hand back"]
  })
}

test "a bill of 0.00 leaves everyone settled, until it's corrected" {
  play(() => {
    night = closed_night()
    set_bill(night.olga, night.id, 0.00, 0.00)
    expect night.owed() == [0.00, 0.00, 0.00]
    for who in [night.olga, night.ann, night.bo, night.cy] {
      expect who.open_tab("/").count(css(".debts")) == 0
    }

    set_bill(night.olga, night.id, 0.00, 1.00)
    expect night.owed() == [0.34, 0.33, 0.33]
    expect night.olga.open_tab("/").texts(css(".debts p span"))
      == ["1.00 to collect", "0.00 to hand back"]
  })
}

test "a settled order comes back with a corrected bill or a removed entry, even after a restart" {
  play(() => {
    night = billed_night()
    for name in ["Ann", "Bo", "Cy"] { night.settle(name) }
    for who in [night.olga, night.bo] { expect who.open_tab("/").count(css(".debts")) == 0 }

    is_corrected = each(true, false)
    if is_corrected {
      set_bill(night.olga, night.id, 30.00, 0.00)
    } else {
      night.olga.send(removal(night.olga, night.id, "Bo"))
    }

    kill()
    start([])
    (bos, olgas) = (night.bo.send(Server.debts.list()), night.olga.send(Server.debts.list()))
    expect bos.mine.map(debt => debt.owed) == [if is_corrected { -2.00 } else { 11.00 }]
    expect olgas.club.map(debt => (debt.totals.to_collect, debt.totals.to_hand_back))
      == [if is_corrected { (0.00, 6.00) } else { (11.00, 0.00) }]
  })
}
