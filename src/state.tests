// These tests break each rule on purpose. The mutations never do, so nothing else would notice if a
// rule were weakened or removed.
import time
import ../share/menu { Menu, Topping }
import ../share/money { Amount, Money }
import ./halves { Half }
import ./pizzas { Pizza, WhichHalf }
import ./records { Details, Entry }

pub const usual_toppings: List<Topping> = ["Cheese", "Ham", "Olive"]

pub fn game_night(toppings: List<Topping> = usual_toppings) -> Details {
  date = time.Date.parse("2027-03-05") else panic("that's a date")
  Details { title: "Game night", date, menu: Menu { toppings } }
}

fn order_of(toppings: List<Topping>) -> Order {
  Order { organizer_id: "olga", details: game_night(toppings) }
}

fn answer_by(owner: Str, slices: Int = 2, topping: Text = "Ham") -> Private<Answer> {
  Private(owner, Answer { choice: Choice { slices, toppings: [topping] } })
}

fn guest_of(owner: Str) -> Private<Answer> {
  Private(owner, Answer { choice: Choice { toppings: ["Ham"] }, guest_name: "Gus" })
}

fn closing_with(topping: Str, eater_ids: List<Text>) -> Closing {
  pizza = Pizza { left: Half { topping, eater_ids }, right: Half { topping } }
  Closing { organizer_id: "olga", at: Moment.epoch(), pizzas: [pizza] }
}

// Ann wants two slices of ham from each of two orders, whose ids are "open" and "closed".
fn sample_state() -> State {
  var sample = State {}
  for id in ["open", "closed"] {
    sample.orders.insert(id, order_of(["Ham", "Olive"]))
    sample.answers.insert((id, "ann"), answer_by("ann"))
  }

  sample.closings.insert("closed", closing_with("Ham", ["ann", "ann"]))
  sample
}

table role_of(user_id: Str) -> Role {
  "olga" => :organizer
  "mal"  => :waiting
  else   => :member
}

fn is_allowed(user_id: Str, make_edit: fn(edit State)) -> Bool {
  is_allowed_on(sample_state(), user_id, make_edit)
}

fn is_allowed_on(before: State, user_id: Str, make_edit: fn(edit State)) -> Bool {
  var after = copy before
  var tx = saved_state.fake_tx(user_id, Moment.epoch(), role_of(user_id).rank())
  make_edit(edit after)
  saved_state.run_rules(before, after, edit tx)
  tx.broken_rule is none
}

test "only an organizer can set someone else's name" {
  expect is_allowed(each("ann", "olga"), db => db.names.put("ann", "Ann"))
  expect not is_allowed("bo", db => db.names.put("ann", "Ann"))
}

test "only an organizer starts, edits, cancels or closes an order" {
  (user_id, may) = each(("olga", true), ("ann", false))
  expect is_allowed(user_id, db => db.orders.put(each("new", "open"), order_of(["Ham"]))) == may
  expect is_allowed(user_id, db => db.closings.put("open", closing_with("Ham", ["ann", "ann"])))
    == may
  expect may == is_allowed(user_id, db => {
    db.orders.remove("open")
    db.answers.remove(("open", "ann"))
  })
}

test "only you choose your slices, though an organizer can remove them" {
  expect is_allowed("ann", db => db.answers.put(("open", "ann"), answer_by("ann", 3)))
  expect is_allowed(each("ann", "olga"), db => db.answers.remove(("open", "ann")))
  other = each("bo", "olga")
  expect not is_allowed(
    other,
    db => db.answers.put(("open", "ann"), answer_by(each("ann", other), 3)),
  )
  expect not is_allowed(other, db => db.answers.put(("open", "cy"), answer_by("cy")))
  expect not is_allowed(other, db => db.answers.put(("open", "ann"), guest_of(other)))
  expect not is_allowed(other, db => db.answers.put(("open", "guest"), guest_of("cy")))
  expect not is_allowed("bo", db => db.answers.remove(("open", "ann")))
  expect not is_allowed("mal", db => db.answers.put(("open", "mal"), answer_by("mal")))
}

// Cy's card would count those slices as hers, and she'd be refused when she came to answer.
test "your own answer can't take someone else's place" {
  expect not is_allowed("bo", db => db.answers.put(("open", "cy"), answer_by("bo")))
  expect is_allowed("bo", db => db.answers.put(("open", "guest"), guest_of("bo")))
}

test "a closed order never changes" {
  expect not is_allowed("ann", db => db.answers.put(("closed", "ann"), answer_by("ann", 3)))
  expect not is_allowed("ann", db => db.answers.put(("closed", "guest"), guest_of("ann")))
  expect not is_allowed(each("ann", "olga"), db => db.answers.remove(("closed", "ann")))
  expect not is_allowed("olga", db => db.orders.put("closed", order_of(["Ham"])))
  expect not is_allowed("olga", db => db.closings.remove("closed"))
  expect not is_allowed("olga", db => {
    _ = db.closings.update(
      "closed",
      closing => closing.pizzas.append(closing_with("Olive", []).pizzas),
    )
  })
}

test "every answer has a topping that's on the menu" {
  expect not is_allowed("bo", db => db.answers.put(("open", "bo"), answer_by("bo", 1, "Tuna")))
  expect not is_allowed("olga", db => db.orders.put("open", order_of(["Olive"])))
}

test "an order closes with exactly the slices that were asked for" {
  wrong = each(
    closing_with("Ham", []),
    closing_with("Ham", ["ann"]),
    closing_with("Ham", ["ann", "ann", "ann"]),
    closing_with("Ham", ["ann", "ann", "bo"]),
    closing_with("Olive", ["ann", "ann"]),
  )
  expect not is_allowed("olga", db => db.closings.put("open", wrong))
}

test "a half can't hold more slices than it has" {
  var choices = Map<Text, Choice>()
  choices["ann"] = Choice { slices: 2, toppings: ["Ham"] }
  (slices_per_pizza, fits) = each((2, false), (4, true))
  menu = Menu { toppings: ["Ham"], slices_per_pizza }
  expect audit.serves_everyone(closing_with("Ham", ["ann", "ann"]).pizzas, menu, choices) == fits
}

test "every answer belongs to an order" {
  expect not is_allowed("ann", db => db.answers.put(("missing", "ann"), answer_by("ann")))
  expect not is_allowed("olga", db => db.orders.remove("open"))
}

fn share_of(amount: Money, revision: Int, entries: List<Entry> = []) -> Share {
  Share { slices: 2, people: 1, amount, entries, revision }
}

fn pay_in_full(edit db: State, revision: Int) {
  paid = Entry { number: 2, kind: :payment, amount: 10, organizer_id: "olga", at: Moment.epoch() }
  db.shares.put(("closed", "ann"), Private("ann", share_of(10.00, revision, [paid])))
}

fn put_share(edit db: State, order_id: Str, member_id: Str, amount: Money) {
  revision = (db.shares.get((order_id, member_id)).map(it => opened(it).revision) else 0) + 1
  db.shares.put((order_id, member_id), Private(member_id, share_of(amount, revision)))
}

fn charge_ann(edit db: State, order_id: Str, pizzas: Amount, share: Money) {
  db.bills.put(order_id, Bill { pizzas, extras: 1.00 })
  put_share(edit db, order_id, "ann", share)
}

// Ann's share of the closed order is its whole bill, which is 10.00.
fn billed_state() -> State {
  var sample = sample_state()
  charge_ann(edit sample, "closed", 9.00, 10.00)
  sample
}

test "only an organizer changes a bill, a share or an entry" {
  (user_id, may) = each(("olga", true), ("ann", false))
  expect is_allowed(user_id, db => charge_ann(edit db, "closed", 9.00, 10.00)) == may
  expect may == is_allowed_on(billed_state(), user_id, db => {
    db.bills.put("closed", Bill { pizzas: 9.00, extras: 1.00, how_to_pay: "To Ann" })
  })

  expect is_allowed_on(billed_state(), user_id, db => pay_in_full(edit db, 2)) == may
}

test "a share's revision goes up when it or its entries change" {
  revision = each(0, 1)
  expect not is_allowed_on(billed_state(), "olga", db => pay_in_full(edit db, revision))
  expect not is_allowed_on(billed_state(), "olga", db => {
    charge_ann(edit db, "closed", 4.00, 5.00)
    db.shares.put(("closed", "ann"), Private("ann", share_of(5.00, revision)))
  })
}

test "a share belongs to the member whom it's saved under" {
  expect not is_allowed_on(billed_state(), "olga", db => {
    db.shares.put(("closed", "ann"), Private("bo", share_of(10.00, 2)))
  })
}

test "an open order has no bill" {
  expect not is_allowed("olga", db => charge_ann(edit db, each("open", "missing"), 9.00, 10.00))
}

test "the shares add up to the bill" {
  expect not is_allowed("olga", db => charge_ann(edit db, "closed", 9.00, each(9.99, 10.01)))
  expect not is_allowed("olga", db => db.bills.put("closed", Bill { pizzas: 9.00, extras: 0.00 }))
  expect not is_allowed_on(billed_state(), "olga", db => db.bills.remove("closed"))
}

test "a share changes only when the bill does" {
  billed = billed_state()
  expect is_allowed_on(billed, "olga", db => charge_ann(edit db, "closed", 4.00, 5.00))
  expect not is_allowed_on(billed, "olga", db => db.shares.remove(("closed", "ann")))
  expect not is_allowed_on(billed, "olga", db => {
    db.bills.put("closed", Bill { pizzas: 9.00, extras: 1.00, how_to_pay: each("", "Cash") })
    put_share(edit db, "closed", "ann", 4.00)
    put_share(edit db, "closed", "bo", 6.00)
  })
}

// Ann has two of the four slices on the left of the closed order's one box.
fn late(member_ids: [Text], half: WhichHalf = :left, box_number: Int = 1) -> List<LateSlice> {
  member_ids.map(member_id => LateSlice { member_id, box_number, half })
}

fn with_dee_late() -> State {
  var sample = sample_state()
  sample.late_slices.put("closed", late(["dee"]))
  sample
}

test "only you take or put back your spare slices" {
  (sample, other) = (with_dee_late(), each("eve", "olga"))
  expect is_allowed_on(sample, other, db => db.late_slices.put("closed", late(["dee", other])))
  expect is_allowed_on(sample, "dee", db => db.late_slices.remove("closed"))
  expect not is_allowed_on(sample, other, db => db.late_slices.remove("closed"))
  for changed in [late([]), late([other]), late(["dee", "dee"]), late(["dee"], half: :right)] {
    expect not is_allowed_on(sample, other, db => db.late_slices.put("closed", changed))
  }

  expect not is_allowed("mal", db => db.late_slices.put("closed", late(["mal"])))
}

test "a spare slice goes to one latecomer at most" {
  sample = with_dee_late()
  expect not is_allowed_on(sample, "eve", db => db.late_slices.put("closed", late([
    "dee", "eve", "eve",
  ])))
  expect not is_allowed("ann", db => db.late_slices.put("closed", late(["ann"])))
  expect not is_allowed("dee", db => db.late_slices.put(each("open", "missing"), late(["dee"])))
  expect not is_allowed(
    "dee",
    db => db.late_slices.put("closed", late(["dee"], box_number: each(0, 2))),
  )
}

test "no spare slice is taken or put back once there's a bill" {
  var billed = with_dee_late()
  charge_ann(edit billed, "closed", 9.00, 10.00)
  changed = each(late([]), late(["dee", "dee"]))
  expect is_allowed_on(with_dee_late(), "dee", db => db.late_slices.put("closed", changed))
  expect not is_allowed_on(billed, "dee", db => db.late_slices.put("closed", changed))
}

fn can_start_after(make_edit: fn(edit State)) -> Bool {
  var saved = sample_state()
  make_edit(edit saved)
  saved.has_valid_rows()
}

test "the server only starts on valid rows" {
  expect can_start_after(db => db.answers.put(("open", "bo"), answer_by("bo")))
  expect not can_start_after(db => db.answers.put(("open", "bo"), answer_by("bo", 1, "Tuna")))
  expect not can_start_after(
    db => db.answers.put((each("missing", "closed"), "bo"), answer_by("bo"))
  )
  expect not can_start_after(db => db.closings.put("closed", closing_with("Olive", ["ann", "ann"])))
  expect can_start_after(db => db.late_slices.put("closed", late(["dee", "eve"])))
  expect not can_start_after(db => db.late_slices.put("closed", late(["dee", "eve", "eve"])))
}
