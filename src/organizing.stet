// What an organizer does to an order.
import calls { Edit, Seen }
import server/backend { Tx, User }
import ../share/menu { Menu, topping_key }
import ./access { Eater }
import ./orders { Summary }
import ./records { Order }
import ./setup { Setup }
import ./state { State }

// A club mostly orders from the same place, so a new order begins from the last one.
export query last_setup(user: User, db: State) -> Setup? {
  (_, order) = try access.orders(db, access.organizer(user), limit: 1).first()
  Setup(order.details)
}

export query setup_of(user: User, db: State, id: Text) -> Setup {
  Setup(access.open_order(db, access.organizer(user), id).details)
}

// That order is open, with the details from this form. No answer or other order has changed.
spec fn has_only_set_details(db: State, before: State, id: Str, typed: Setup) -> Bool {
  typed.details() returns details
    and db.orders.row(id)?.details == details
    and db.open_menu(id) is not none
    and db.orders.differs_only_at(before.orders, id)
    and identical(db.answers, before.answers)
    and identical(db.closings, before.closings)
}

// Returns the new order's id.
export mutation start(user: User, edit db: State, edit tx: Tx, typed: Setup) -> Text {
  claim if succeeds and (old db).is_valid() {
    not (old db).orders.has(result) and has_only_set_details(db, old db, result, typed)
  }

  organizer = access.organizer(user)
  typed.check_date(tx.now)
  id = tx.new_id()
  db.orders.insert(id, Order { organizer_id: organizer.id, details: typed.details() })
  id
}

export mutation update(
  user: User,
  edit db: State,
  edit tx: Tx,
  id: Text,
  change: Edit<Setup>,
) -> Setup {
  claim if succeeds {
    (old db).orders.row(id) is some(was)
      and change.over(Setup(was.details)) returns given
      and has_only_set_details(db, old db, id, given)
  }

  organizer = access.organizer(user)
  order = access.open_order(db, organizer, id)
  typed = change.over(Setup(order.details))
  if typed.date != order.details.date { typed.check_date(tx.now) }

  (details, eaters) = (typed.details(), access.eaters(db, organizer, id))
  check_spellings(details.menu, order.details.menu, eaters)
  check_everyone_can_eat(details.menu, eaters)
  db.orders.put(id, Order { ..order, details })
  Setup(details)
}

// Refuses to respell a topping that a saved answer has ticked, since a saved tick only counts
// letter for letter. A tick that hasn't been sent can't stop that, and takes the new spelling.
fn check_spellings(menu: Menu, old_menu: Menu, eaters: [Eater]) {
  ticks = eaters.filter_map(eater => eater.choice).flat_map(choice => choice.toppings)
  for topping in menu.toppings {
    if old_menu.toppings.has(topping) or ticks.has(topping) { continue }
    key = topping_key(topping)
    if ticks.first_where(tick => topping_key(tick) == key) is some(ticked) {
      fail calls.invalid("People have ticked “{ticked}”, so keep that spelling.", field: "toppings")
    }
  }
}

fn check_everyone_can_eat(menu: Menu, eaters: [Eater]) {
  claim succeeds == every eater in eaters { eater.choice is some(choice) and choice.fits(menu) }

  left_out = eaters.filter(eater => eater.choice?.fits(menu) != true).map(eater => eater.name)
  if left_out.is_empty() { return }
  fail calls.invalid(
    "That leaves nothing for {left_out.join(", ")}. Ask them to tick another topping first, or take them out.",
    field: "toppings",
  )
}

// Removes an open order, with its answers.
export mutation cancel(user: User, edit db: State, seen: Seen<Summary>) {
  spec order_id = seen.value.order_id
  claim if succeeds {
    not db.orders.has(order_id) and db.orders.differs_only_at((old db).orders, order_id)
  }

  claim every key: (Text, Text) {
    if key.0 != order_id { identical(db.answers.row(key), (old db).answers.row(key)) }
  }

  // src/outsiders.stet relies on this.
  claim if access.organizer(user) fails refusal {
    fails calls.CallError(sent) and identical(sent, refusal)
  }

  (organizer, id) = (access.organizer(user), seen.value.order_id)
  _ = access.open_order(db, organizer, id)
  seen.check_unchanged(orders.page(db, organizer, id).summary)
  _ = db.answers.remove_range(:under(id))
  db.orders.remove(id)
}
