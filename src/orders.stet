// What members read about one order. src/orders/promises.stet spells out the claims.
part orders/promises, proofs/orders

import server/backend { User }
import ../share/boxes { PizzaBox, Side, Slice }
import ../share/menu { Choice, Menu }
import ./access { Eater, Viewer }
import ./account
import ./halves { Half }
import ./pizzas { Pizza, WhichHalf }
import ./records { Details, Order }
import ./roles { Role }
import ./spares
import ./state { State }

// What an organizer agrees to by closing an order.
pub data Summary { order_id: Text, pizzas: List<Text>, people: Int, slices: Int, spare: Int }

pub data Closed { by: Text, at: Moment }

pub data OrderPage {
  key id: Text,
  details: Details,
  organizer: Text,
  closed: Closed?,
  summary: Summary,
  eaters: List<Eater>,
  boxes: List<PizzaBox>,
  usual: Choice?,
  may_organize: Bool,  // The viewer is an organizer, and the order is still open.
  has_missed: Bool,    // It has closed with no answer of the viewer's own.
}

export query one(user: User, db: State, id: Text) -> OrderPage {
  claim succeeds == (user.role > Role.waiting.rank() and db.orders.has(id))
  claim if succeeds and db.is_valid() { result.is_true_to(db, id) }
  claim if succeeds and user.role < Role.organizer.rank() { result.has_only_ticks_of(user.id, db) }

  page(db, access.viewer(user), id)
}

pub inline fn page(db: State, viewer: Viewer, id: Str) -> OrderPage {
  claim succeeds == db.orders.has(id)
  claim if succeeds and db.is_valid() { result.is_true_to(db, id) }
  claim if succeeds and not viewer.is_organizer { result.has_only_ticks_of(viewer.id, db) }

  Order { organizer_id, details } = access.order(db, viewer, id)
  closing = access.closing(db, viewer, id)
  eaters = everyone_eating(db, viewer, id)
  served = served_pizzas(db, viewer, id)
  packed = boxed(served, details.menu, eaters)
  prove if db.is_valid() { boxes_have_accepted_toppings(packed, db, id) } by {
    boxing_keeps_toppings(packed, served, details.menu, db, id)
  }

  prove if db.is_valid() {
    eaters.sum(eater => eater.slices)
      == packed.sum(box => box.left.taken.size + box.right.taken.size)
  } by {
    counts_agree_over_boxes(packed, eaters)
  }

  OrderPage {
    id,
    details,
    organizer: account.name_of(db, organizer_id),
    closed: closing.map(it => Closed { by: account.name_of(db, it.organizer_id), at: it.at }),
    summary: summarize(id, packed, eaters),
    eaters,
    boxes: packed,
    usual: usual_choice(db, viewer, details.menu),
    may_organize: viewer.is_organizer and closing is none,
    has_missed: access.has_missed(db, viewer, id),
  }
}

// Those who answered, and then the latecomers.
fn everyone_eating(db: State, viewer: Viewer, id: Str) -> List<Eater> {
  claim if db.is_valid() { result.all_distinct(eater => eater.id) }
  claim if db.is_valid() {
    every eater in result {
      eater.slices >= 1
        and eater.slices == db.slices_asked(id, eater.id) + db.slices_taken(id, eater.id)
    }
  }

  claim every eater in result { eater.choice is none or eater.is_as_saved(db, viewer, id) }
  claim every eater_id: Text {
    if db.answer(id, eater_id) is not none or db.slices_taken(id, eater_id) > 0 {
      any eater in result { eater.id == eater_id }
    }
  }

  claim if db.is_valid() { everyone_served_is_listed(result, db, id) }

  eaters = access.eaters(db, viewer, id) + access.latecomers(db, viewer, id)
  prove if db.is_valid() { everyone_served_is_listed(eaters, db, id) } by {
    listing_misses_nobody(eaters, db, id)
  }

  eaters
}

// The order's pizzas, with the slices that latecomers have taken.
inline fn served_pizzas(db: State, viewer: Viewer, id: Str) -> List<Pizza> {
  claim succeeds == db.orders.has(id)
  claim if succeeds and db.is_valid() { pizzas_hold_what_was_asked_for(result, db, id) }
  claim if succeeds and db.closings.row(id) is some(saved) {
    spares.are_handed_out(result, saved.pizzas, db.late(id))
  }

  claim if succeeds and not db.closings.has(id) { access.are_planned_for(result, db, id) }

  ordered = access.pizzas_of(db, viewer, id)
  if not db.closings.has(id) { return ordered }
  late = access.late_slices(db, viewer, id)
  prove if db.is_valid() { late.all(slice => 1 <= slice.box_number <= ordered.size) }
  served = spares.hand_out(ordered, late)
  prove if db.is_valid() { all_halves_suit_their_eaters(served, db, id) } by {
    latecomers_fit_every_half(served, db, id)
  }

  served
}

pub fn summarize(order_id: Str, packed: [PizzaBox], eaters: [Eater]) -> Summary {
  Summary {
    order_id,
    pizzas: packed.map(box => box.name()),
    people: eaters.size,
    slices: eaters.sum(eater => eater.slices),
    spare: packed.sum(box => box.spare()),
  }
}

// The viewer's answer to the newest order that they've answered, as far as this menu has it.
fn usual_choice(db: State, viewer: Viewer, menu: Menu) -> Choice? {
  claim if result is some(usual) and not viewer.is_organizer {
    is_from_own_answer(usual, viewer.id, db, menu)
  }

  for (id, _) in access.orders(db, viewer, limit: 20) {
    if access.eater(db, viewer, id, viewer.id)?.choice is some(last) {
      return last.limited_to(menu)
    }
  }

  none
}

pub inline fn boxed(planned: [Pizza], menu: Menu, eaters: [Eater]) -> List<PizzaBox> {
  claim boxes_show_pizzas(result, planned, menu)
  claim every id: Text {
    result.sum(box => box.slices_for(id)) == planned.sum(pizza => pizza.slices_for(id))
  }

  claim boxes_are_labeled_from(result, eaters)

  labels =
    Map.of(eaters, it => (it.id, Slice { eater_id: it.id, name: it.name, is_mine: it.is_mine }))
  List.filled_by(planned.size, i => PizzaBox {
    number: i + 1,
    left: labeled(planned[i].left, menu, labels),
    right: labeled(planned[i].right, menu, labels),
  })
}

inline fn labeled(half: Half, menu: Menu, labels: Map<Text, Slice>) -> Side {
  proved require every id, label in labels { label.eater_id == id }
  claim side_shows_half(result, half, menu)
  claim every id: Text { result.slices_for(id) == half.slices_for(id) }
  claim every slice in result.taken { labels.get(slice.eater_id) == slice }

  taken = half.eater_ids.map(id => labels.get(id) else panic("every eater is listed"))
  Side { topping: half.topping, spare: menu.slices_per_pizza / 2 - taken.size, taken }
}
