import tasks
import test_tabs { BrowserTab, css }
import server/scenarios { becomes_true, kill, start, wait }
import ./club {
  Night, ask, billed_night, close_order, closed_night, member, organizer, payer_named, removal,
  rename, set_bill, start_order,
}
import ./main { play }
import ./orders
import ./people { id_of }

with scenarios

const changed =
  "Their share or their payments have just changed, so this wasn't recorded. Look again."

fn collection(night: Night) -> Collection { night.olga.send(Server.payments.list(night.id)) }

fn totals(night: Night) -> (Money, Money) {
  Totals { to_collect, to_hand_back } = collection(night).totals
  (to_collect, to_hand_back)
}

test "payments and refunds outlast a corrected bill and a restart, and leave the boxes alone" {
  play(() => {
    night = closed_night()
    at_closing = night.olga.send(Server.orders.one(night.id))
    set_bill(night.olga, night.id, 30.00, 6.00)
    expect totals(night) == (36.00, 0.00)

    night.settle("Ann")
    night.record("Bo", :payment, 5.00)
    night.record("Cy", :payment, 10.00)
    expect night.owed() == [0.00, 6.00, -2.00]
    expect collection(night).payers.map(payer => payer.name) == ["Bo", "Cy", "Ann"]

    set_bill(night.olga, night.id, 20.00, 6.00)
    expect night.owed() == [-5.00, 3.00, -4.00] and totals(night) == (3.00, 9.00)
    expect night.record("Ann", :refund, 5.01) fails e
      and e.message == "A refund can't be more than the 5.00 that's due."
    night.record("Ann", :refund, 5.00)
    night.olga.send(removal(night.olga, night.id, "Bo"))
    expect night.owed() == [0.00, 8.00, -4.00]
    expect night.statements()[0].entries.map(it => (it.kind, it.amount, it.by))
      == [(:payment, 17.00, "Olga"), (:refund, 5.00, "Olga")]

    as_it_was = (collection(night), night.statements())
    kill()
    start([])
    expect (collection(night), night.statements()) == as_it_was
    expect night.olga.send(Server.orders.one(night.id)) == at_closing
  })
}

test "recording from a screen that's behind is refused, for just the member who has changed" {
  play(() => {
    (night, pat) = (billed_night(), organizer("Pat"))
    (bo, cy) = (night.seen("Bo"), night.seen("Cy"))
    night.settle("Bo")
    late = each(Server.payments.settle(bo), Server.payments.record(bo, :payment, 11.00))
    expect pat.send(late) fails e and e.message == changed
    pat.send(Server.payments.settle(cy))
    expect night.statements().map(it => it.entries.map(entry => entry.by))
      == [[], ["Olga"], ["Pat"]]
  })
}

test "a screen is behind after a change that was undone, but not if the share stayed the same" {
  play(() => {
    night = billed_night()
    (ann, bo) = (night.seen("Ann"), night.seen("Bo"))
    night.settle("Bo")
    night.olga.send(removal(night.olga, night.id, "Bo"))
    expect night.olga.send(Server.payments.settle(bo)) fails e and e.message == changed

    cy = night.seen("Cy")
    set_bill(night.olga, night.id, 30.00, 6.00, "Cash, please")
    set_bill(night.olga, night.id, 32.00, 3.00)
    expect night.shares() == [17.00, 10.60, 7.40]
    set_bill(night.olga, night.id, 30.00, 6.00)
    expect night.olga.send(Server.payments.settle(cy)) fails e and e.message == changed
    night.olga.send(Server.payments.settle(ann))
    expect night.owed() == [0.00, 11.00, 8.00]
  })
}

test "if organizers race to record the same cash, it's counted once" {
  play(() => {
    night = billed_night()
    (olga, pat, bo, cy) = (night.olga, organizer("Pat"), night.seen("Bo"), night.seen("Cy"))
    simulate(only: [], () => {
      accepted = tasks.map_index(3, i => {
        reply = match i {
          0 => olga.post_call(Server.payments.settle(bo))
          1 => pat.post_call(Server.payments.record(bo, :payment, 11.00))
          else => pat.post_call(Server.payments.settle(cy))
        }

        reply.status() == 200
      })

      expect accepted[0] != accepted[1] and accepted[2]
      expect night.owed() == [17.00, 0.00, 0.00]
    })
  })
}

test "a payment is saved once, even if the server crashes or its disk fails" {
  play(() => {
    night = billed_night()
    payment = Server.payments.record(night.seen("Bo"), :payment, 5.00)
    same_call = night.olga.with_header("idempotency-key", "payment")
    _ = simulate(() => same_call.post_call(payment))
    same_call.send(payment)
    expect night.owed() == [17.00, 6.00, 8.00]
  })
}

test "removing a payment leaves the refund that followed it" {
  play(() => {
    night = billed_night()
    night.record("Ann", :payment, 20.00)
    night.settle("Ann")
    night.olga.send(removal(night.olga, night.id, "Ann"))
    expect night.statements()[0].entries.map(it => (it.kind, it.amount)) == [(:refund, 3.00)]
    expect night.owed() == [20.00, 11.00, 8.00] and totals(night) == (39.00, 0.00)
  })
}

test "new names show on a closed order and its entries, and change no balance" {
  play(() => {
    night = billed_night()
    night.settle("Ann")
    rename(night.olga, "Olga", "Olivia")
    rename(night.ann, "Ann", "Zoe")
    order = night.bo.send(Server.orders.one(night.id))
    expect order.organizer == "Olivia" and order.closed?.by == "Olivia"
    expect (order.boxes[0].left.taken + order.boxes[0].right.taken).count(it => it.name == "Zoe")
      == 5
    expect payer_named(night.olga, night.id, "Zoe").statement.entries.map(it => it.by) == ["Olivia"]
    expect night.owed() == [0.00, 11.00, 8.00]
  })
}

test "a late removal can't take away a newer entry" {
  play(() => {
    night = billed_night()
    night.settle("Bo")
    removing = removal(night.olga, night.id, "Bo")
    night.olga.send(removing)
    night.settle("Bo")
    expect night.olga.send(removing) fails e and e.message == "That entry has already been removed."
    expect night.owed() == [17.00, 0.00, 8.00]
  })
}

test "nothing is recorded without a bill, a share, an amount or an organizer" {
  play(() => {
    night = closed_night()
    (id, olga, ann) = (night.id, night.olga, night.ann)
    guess = Standing { order_id: id, member_id: id_of(olga, "Ann"), revision: 0, owed: 0 }
    expect olga.send(Server.payments.record(Seen.of(guess), :payment, 1.00)) fails e
      and e.message == "This order has no bill yet."

    set_bill(olga, id, 30.00, 6.00)
    night.settle("Bo")
    as_it_was = collection(night)
    olgas = Seen.of(Standing { ..guess, member_id: id_of(olga, "Olga") })
    expect olga.send(Server.payments.record(olgas, :payment, 1.00)) fails e
      and e.message == "They have no share of this bill."
    expect night.settle("Bo") fails e and e.message == "They're already settled."
    for name in ["Ann", "Bo"] {
      expect night.record(name, :refund, 0.01) fails e and e.field == "amount"
    }

    for call in [
      Server.payments.settle(night.seen("Ann")),
      Server.payments.record(night.seen("Ann"), :payment, 17.00),
      removal(olga, id, "Bo"),
    ] {
      expect ann.send(call) fails e and e.kind is :forbidden
    }

    expect ann.send(Server.payments.list(id)) fails e and e.kind is :forbidden
    expect collection(night) == as_it_was
  })
}

test "a typed payment is from 0.01 to 99,999.99, with two decimals" {
  play(() => {
    night = billed_night()
    Standing { member_id, revision, .. } = night.seen("Ann").value
    (amount, status, owed) = each(
      ("0.01", 200, "16.99"),
      ("99999.99", 200, "-99982.99"),
      (each("0.00", "-1", "1.005", "100000"), 400, "17.00"),
    )
    seen = "\"order_id\":\"{night.id}\",\"member_id\":\"{member_id}\",\"revision\":{revision}"
    body = "\{\"seen\":\{{seen},\"owed\":17},\"kind\":\"payment\",\"amount\":{amount}}"
    expect night.olga.post("/_calls/payments/record", body).status() == status
    expect "{night.owed()[0]}" == owed
  })
}

test "one tap settles the largest share, and hands all of it back" {
  play(() => {
    olga = organizer()
    id = start_order(olga)
    ask(olga, id, 1, ["Ham"])
    close_order(olga, id)
    for amount in [Money(99_999.99), Money(0)] {
      set_bill(olga, id, amount, amount)
      club.settle(olga, id, "Olga")
    }

    statement = payer_named(olga, id, "Olga").statement
    expect statement.entries.map(it => (it.kind, it.amount))
      == [(:payment, 199_999.98), (:refund, 199_999.98)]
    expect statement.owed == 0
  })
}

fn open_payments(by: scenarios.TestClient, night: Night) -> BrowserTab {
  by.open_tab("{night.path()}?show=payments")
}

// The two totals, and then each row's name and balance.
fn on_screen(tab: BrowserTab) -> List<Text> {
  tab.texts(css(".payments dd, .payments td strong, .payments td .balance"))
}

fn type_entry(tab: BrowserTab, name: Str, amount: Str, button: Str) {
  tab.click("Entries: {name}@example.com")
  tab.type("Amount", amount)
  tab.click(button)
}

test "an organizer collects, hands back and removes a mistake" with test_tabs {
  play(() => {
    night = billed_night()
    tab = night.olga.open_tab(night.path())
    tab.click("Who has paid")
    expect on_screen(tab)
      == ["36.00", "0.00", "Ann", "Owes 17.00", "Bo", "Owes 11.00", "Cy", "Owes 8.00"]

    tab.click("Collect 17.00: ann@example.com")
    type_entry(tab, "bo", "5", "Record a payment")
    type_entry(tab, "cy", "10", "Record a payment")
    expect on_screen(tab)
      == ["6.00", "2.00", "Bo", "Owes 6.00", "Cy", "Gets back 2.00", "Ann", "Settled"]

    tab.click("Correct the bill")
    tab.type("Pizzas", "20")
    tab.click("Save the bill")
    expect on_screen(tab)
      == ["3.00", "9.00", "Ann", "Gets back 5.00", "Bo", "Owes 3.00", "Cy", "Gets back 4.00"]

    type_entry(tab, "ann", "5.01", "Record a refund")
    expect tab.is_visible("A refund can't be more than the 5.00 that's due.")
    tab.type("Amount", "5")
    tab.click("Record a refund")
    wait(2s)  // Cy's button has taken another's place.
    tab.click("Hand back 4.00: cy@example.com")

    tab.click("Entries: bo@example.com")
    expect tab.texts(css("dialog .entries strong")) == ["Paid 5.00"]
    expect not tab.is_visible("Record a refund")
    for (answer, owed) in [("Keep it", Money(3)), ("Remove it", Money(8))] {
      tab.click("Remove the payment of 5.00")
      tab.click(answer)
      expect night.owed() == [0.00, owed, 0.00]
    }

    tab.click("Close")
    expect on_screen(tab) == ["8.00", "0.00", "Bo", "Owes 8.00", "Ann", "Settled", "Cy", "Settled"]
  })
}

test "a tap that crosses another organizer's is refused, and the next member's counts"
    with test_tabs {
  play(() => {
    night = billed_night()
    pat = open_payments(organizer("Pat"), night)
    pat.set_network(:late_request(1s))
    pat.click("Collect 11.00: bo@example.com")
    night.settle("Bo")
    expect becomes_true(10s, () => pat.has_text(css("body"), changed))
    pat.set_network(:ok)
    wait(2s)
    pat.click("Collect 8.00: cy@example.com")
    expect night.statements().map(it => it.entries.map(entry => entry.by))
      == [[], ["Olga"], ["Pat"]]
  })
}

test "cash that someone else records while an organizer is typing isn't counted again"
    with test_tabs {
  play(() => {
    night = billed_night()
    pat = open_payments(organizer("Pat"), night)
    pat.click("Entries: bo@example.com")
    pat.type("Amount", "5")
    night.record("Bo", :payment, 5.00)
    wait(5s)
    pat.click("Record a payment")
    expect night.owed() == [17.00, 6.00, 8.00] and pat.count(css(".form-error")) == 1
  })
}

test "rows tell like names apart, a disabled member keeps theirs, and members get none"
    with test_tabs {
  play(() => {
    night = billed_night()
    rename(night.cy, "Cy", "Bo")
    night.olga.send(Server.people.set_disabled(id_of(night.olga, "Cy"), true))
    tab = open_payments(night.olga, night)
    expect tab.texts(css("td:has(strong) small"))
      == ["ann@example.com", "bo@example.com", "cy@example.com"]
    expect tab.texts(css("tr:has(.danger) .balance")) == ["Owes 8.00"]
    tab.click("Collect 8.00: cy@example.com")
    expect totals(night) == (28.00, 0.00)

    ann = open_payments(night.ann, night)
    expect ann.count(css(".payments")) == 0 and not ann.is_visible("Payments")
  })
}

test "in a large club, the totals cover every page, and a search finds anyone" with test_tabs {
  play(() => {
    olga = organizer()
    id = start_order(olga)
    for n in 10..40 { ask(member("m{n}"), id, 1, ["Ham"]) }
    close_order(olga, id)
    set_bill(olga, id, 60.00, 0.00)

    tab = olga.open_tab("/orders/{id}?show=payments")
    tab.click("Collect 2.00: m10@example.com")
    expect on_screen(tab)[..4] == ["58.00", "0.00", "m11", "Owes 2.00"]
    expect not tab.is_visible("Settled")
    tab.type("Find someone", "m10@")
    expect becomes_true(2s, () => on_screen(tab) == ["58.00", "0.00", "m10", "Settled"])
  })
}

// ## Enter in the Amount field

fn form_error(tab: BrowserTab) -> Text { tab.texts(css(".form-error")).join(" ") }

test "a typed payment isn't saved as a refund when money falls due before Enter" with test_tabs {
  play(() => {
    (night, pat) = (billed_night(), organizer("Pat"))
    night.record("Ann", :payment, 15.00)
    tab = open_payments(night.olga, night)
    tab.resize(each(1280, 390, 320), 800)
    tab.click("Entries: ann@example.com")
    tab.type("Amount", "2.00")
    if each(true, false) {
      set_bill(pat, night.id, 20.00, 6.00)
    } else {
      pat.send(Server.payments.record(night.seen("Ann"), :payment, 5.00))
    }

    for has_changed in [true, false] {
      wait(2s)
      tab.press("enter")
      expect night.owed()[0] == -3.00 and tab.value("Amount") == "2.00"
      expect form_error(tab).contains("Choose")
        and form_error(tab).contains("changed") == has_changed
    }

    tab.click("Record a payment")
    expect night.owed()[0] == -5.00
  })
}

test "Enter asks which it is when money is due, and otherwise records a payment" with test_tabs {
  play(() => {
    night = billed_night()
    night.record("Ann", :payment, 17.00)
    set_bill(night.olga, night.id, 20.00, 6.00)
    tab = open_payments(night.olga, night)
    tab.resize(each(1280, 390, 320), 800)
    tab.click("Entries: ann@example.com")
    tab.type("Amount", "5.00")
    tab.press("enter")
    expect night.owed() == [-5.00, 8.00, 6.00] and form_error(tab).contains("Choose")
    tab.click("Record a refund")
    expect night.owed() == [0.00, 8.00, 6.00]

    tab.click("Entries: bo@example.com")
    tab.type("Amount", "3.00")
    tab.press("enter")
    expect night.owed() == [0.00, 5.00, 6.00]
  })
}

table Sending | how: Str           | is_key: Bool {
  enter       | "enter"            | true
  shift_enter | "shift+enter"      | true
  payment     | "Record a payment" | false
  refund      | "Record a refund"  | false
}

test "however a typed amount is sent, only the refund's own button gives money back"
    with test_tabs {
  set_time_limit(5m)
  play(() => {
    night = billed_night()
    night.record("Ann", :payment, 12.00)

    // With these bills, Ann owes 5.00, is settled, or gets back 5.00.
    set_bill(night.olga, night.id, each(30.00, 10.00), 6.00)
    tab = open_payments(night.olga, night)
    tab.click("Entries: ann@example.com")
    tab.type("Amount", "2.00")
    set_bill(night.olga, night.id, each(30.00, 20.00, 10.00), 6.00)
    (is_due, sending) = (night.owed()[0] < 0, each(Sending.all))

    // The first try may be stopped because of the change.
    for _ in 0..2 {
      wait(2s)
      if not tab.is_visible("Amount") { break }
      if sending.is_key {
        tab.press_in("Amount", sending.how)
      } else if tab.is_visible(sending.how) {
        tab.click(sending.how)
      }
    }

    expected: List<EntryKind> = match sending {
      :payment => [:payment]
      :refund => if is_due { [:refund] } else { [] }
      :enter | :shift_enter => if is_due { [] } else { [:payment] }
    }

    expect night.statements()[0].entries[1..].map(entry => entry.kind) == expected
  })
}
