import test_tabs { css }
import server/scenarios { becomes_true, wait }
import ./account { joined }
import ./club {
  Night, ask, billed_night, busy_night, close_order, closed_night, member, organizer, rename,
  set_bill, start_order,
}
import ./main { play }

with scenarios

test "a bill is split by slices and by people, and again when it's corrected" {
  play(() => {
    night = billed_night()
    expect night.shares() == [17.00, 11.00, 8.00]
    olgas = night.olga.send(Server.bills.one(night.id))
    expect olgas.bill == Bill { pizzas: 30.00, extras: 6.00 } and olgas.mine is none
    set_bill(night.olga, night.id, 25.99, 5.00)
    expect night.shares() == [14.66, 9.46, 6.87]
    set_bill(night.olga, night.id, 25.99, 2.00)
    expect night.shares() == [13.66, 8.46, 5.87]
  })
}

test "a share covers a member's guests, even if only they eat" {
  play(() => {
    statements = billed_night().again_with_guests().statements()
    expect statements.map(it => it.share) == [15.50, 4.00, 6.50]
    expect statements.map(it => (it.slices, it.people)) == [(5, 2), (1, 1), (2, 1)]
  })
}

test "the older account pays the odd cent, whoever answered first and whatever they're called" {
  play(() => {
    (olga, ann, bo, cy) = (organizer(), member("Ann"), member("Bo"), member("Cy"))
    night = Night { id: start_order(olga), olga, ann, bo, cy }
    for who in [cy, bo, ann] { ask(who, night.id, 2, ["Ham"]) }
    close_order(olga, night.id)
    set_bill(olga, night.id, 10.00, 0.00)
    expect night.shares() == [3.34, 3.33, 3.33]
    rename(ann, "Ann", "Zoe")
    expect night.shares() == [3.34, 3.33, 3.33]
    set_bill(olga, night.id, 10.01, 0.00)
    expect night.shares() == [3.34, 3.34, 3.33]
  })
}

test "of many accounts, the oldest pay the odd cents" {
  play(() => {
    olga = organizer()
    (id, members) = (start_order(olga), List.filled_by(18, i => member("m{99 - i}")))
    for who in reverse members { ask(who, id, 1, ["Ham"]) }
    close_order(olga, id)
    for cents in [1, 7, 15] {
      set_bill(olga, id, Money.units(cents), 0.00)
      shares = members.map(who => who.send(Server.bills.one(id)).mine?.share.units else -1)
      expect shares == List.filled_by(18, i => if i < cents { 1 } else { 0 })
    }
  })
}

fn first_bill(order_id: Str) -> calls.ExportCall<Bill?> {
  Server.bills.set(order_id, Edit<Bill?>.of(none, Bill { pizzas: 30.00, extras: 6.00 }))
}

test "only an organizer enters a bill, and only on a closed order" {
  play(() => {
    night = busy_night()
    expect night.olga.send(first_bill(each(night.id, "missing"))) fails e
      and e.message == "Only a closed order can have a bill."
    close_order(night.olga, night.id)
    expect night.ann.send(first_bill(night.id)) fails e and e.kind is :forbidden
    expect night.ann.send(Server.bills.one(night.id))
      == BillPage { bill: none, mine: none, is_organizer: false }
  })
}

test "a form that hasn't seen the bill can't replace it" {
  play(() => {
    night = billed_night()
    set_bill(night.olga, night.id, 25.99, 5.00)
    expect organizer("Pat").send(first_bill(night.id)) fails _
    expect night.shares() == [14.66, 9.46, 6.87]
  })
}

test "an amount is from 0.00 to 99,999.99 with two decimals, and how to pay fits 200 characters" {
  play(() => {
    night = closed_night()
    (pizzas, extras, length, is_valid) = each(
      ("99999.99", "0", 200, true),
      ("0", "99999.99", 0, true),
      ("1", "1", 201, false),
      (each("-1", "1.005", "100000"), "1", 0, false),
      ("1", each("-1", "1.005", "100000"), 0, false),
    )
    bill = "\{\"pizzas\":{pizzas},\"extras\":{extras},\"how_to_pay\":\"{"é".repeat(length)}\"}"
    body = "\{\"order_id\":\"{night.id}\",\"change\":\{\"was\":null,\"now\":{bill}}}"
    expect night.olga.post("/_calls/bills/set", body).status() == if is_valid { 200 } else { 400 }
    expect (night.olga.send(Server.bills.one(night.id)).bill is not none) == is_valid
  })
}

test "a bill's page is sent under the names that an older tab reads" {
  play(() => {
    night = closed_night()
    expect night.olga.post_call(Server.bills.one(night.id)).body.contains(`"may_organize":true`)
  })
}

test "someone who hasn't been let in can see no bill" {
  play(() => {
    night = billed_night()
    expect joined("Mal").send(Server.bills.one(night.id)) fails e and e.kind is :forbidden
  })
}

test "an organizer enters a bill and corrects it, and a member's screen follows" with test_tabs {
  play(() => {
    night = busy_night()
    (olga, ann) = (night.olga.open_tab(night.path()), night.ann.open_tab(night.path()))
    expect not olga.is_visible("Enter the bill")
    close_order(night.olga, night.id)
    wait(2s)
    expect ann.is_visible("Find your 5 slices") and ann.count(css(".bill")) == 0

    olga.click("Enter the bill")
    expect olga.has_text(css("dialog"), "latecomers can't take or put back spare slices")
    olga.type("Pizzas", "30")
    olga.type("Extras (delivery and tip)", "6")
    olga.type("How to pay (optional)", "Cash to Olga")
    olga.click("Save the bill")
    wait(2s)
    expect ann.texts(css(".amounts dd")) == ["30.00", "6.00", "36.00"]
    expect ann.has_text(css(".how-to-pay"), "Cash to Olga") and ann.is_visible("You owe 17.00")
    expect not ann.is_visible("Correct the bill") and olga.count(css(".my-share")) == 0

    olga.click("Correct the bill")
    expect olga.value("Pizzas") == "30.00"
    olga.type("Pizzas", "25.99")
    olga.type("Extras (delivery and tip)", "5")
    olga.click("Save the bill")
    expect becomes_true(5s, () => ann.is_visible("You owe 14.66"))
  })
}

test "the bill's form refuses a bad amount, and says why" with test_tabs {
  play(() => {
    night = billed_night()
    tab = night.olga.open_tab(night.path())
    tab.click("Correct the bill")
    (typed, reason) = each(
      (each("-1", "100000"), "Enter an amount from 0.00 to 99,999.99."),
      (each("1.005", "1.000"), "at most 2 decimal places"),
    )
    tab.type("Pizzas", typed)
    tab.click("Save the bill")
    expect tab.has_text(css(".field-error"), reason) and night.shares() == [17.00, 11.00, 8.00]
  })
}

test "a member sees their share, their own entries and where that leaves them" with test_tabs {
  play(() => {
    night = billed_night().again_with_guests()
    night.record("Ann", :payment, 20.00)
    night.record("Ann", :refund, 1.50)
    night.settle("Bo")

    ann = night.ann.open_tab(night.path())
    expect ann.is_visible("You get back 3.00")
    expect ann.is_visible("Your share is 15.50, for 5 slices and 2 people.")
    expect ann.texts(css(".entries strong")) == ["Paid 20.00", "Refunded 1.50"]
    expect ann.texts(css(".entries small"))[0] == "Recorded by Olga, Mar 1, 2027, 9:00 AM"
    expect ann.count(css(".bill button")) == 0

    bo = night.bo.open_tab(night.path())
    expect bo.is_visible("You're settled")
    expect bo.is_visible("Your share is 4.00, for 1 slice and 1 person.")

    di = member("Di").open_tab(night.path())
    expect di.texts(css(".amounts dd")) == ["20.00", "6.00", "26.00"]
    expect di.count(css(".my-share")) == 0
  })
}
