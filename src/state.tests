// These tests break each rule in `State.rules` on purpose. The mutations never do, so nothing else
// would notice if a rule were weakened or removed.

pub fn game_night(toppings: [Str] = ["Cheese", "Ham", "Olive"]) -> Details {
  date = time.Date.parse("2027-03-05") else panic("that's a date")
  Details { title: "Game night", date, menu: Menu { toppings: toppings.map(name => Text(name)) } }
}

// Returns whether the rules let `user_id` make this edit, starting from a State that has one order.
fn is_allowed(user_id: Str, role: Int = 0, make_edit: fn(edit State)) -> Bool {
  var before = State {}
  before.orders.insert("open", Order { organizer_id: "olga", details: game_night() })
  var after = copy before, tx = saved_state.fake_tx(user_id, Moment.epoch(), role)
  make_edit(edit after)
  saved_state.run_rules(before, after, edit tx)
  tx.broken_rule is none  // It's an Error, whose text() is the rule's message, or else its name.
}

test "only an organizer can set someone else's name" {
  expect is_allowed("ann", current => current.names.put("ann", "Ann"))
  expect not is_allowed("bo", current => current.names.put("ann", "Ann"))
  expect is_allowed("bo", Role.organizer.rank(), current => current.names.put("ann", "Ann"))
}

test "only an organizer starts, edits or cancels an order" {
  (id, order) = (each("open", "new"), Order { organizer_id: "ann", details: game_night(["Corn"]) })
  expect is_allowed("ann", Role.organizer.rank(), current => current.orders.put(id, order))
  expect not is_allowed("ann", current => current.orders.put(id, order))
  expect not is_allowed("ann", current => current.orders.remove("open"))
}
