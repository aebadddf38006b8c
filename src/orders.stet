// What members read about one order.
part proofs/orders

import server/backend { User }
import ../share/boxes { PizzaBox, Side, Slice }
import ../share/menu { Choice, Menu }
import ./access { Eater, Viewer }
import ./account
import ./halves { Half }
import ./pizzas { Pizza, WhichHalf }
import ./records { Details, Order }
import ./roles { Role }
import ./spares
import ./state { State }

// What an organizer agrees to by closing an order.
pub data Summary { order_id: Text, pizzas: List<Text>, people: Int, slices: Int, spare: Int }

pub data Closed { by: Text, at: Moment }

pub data OrderPage {
  key id: Text,
  details: Details,
  organizer: Text,
  closed: Closed?,
  summary: Summary,
  eaters: List<Eater>,
  boxes: List<PizzaBox>,
  usual: Choice?,
  may_organize: Bool,  // The viewer is an organizer, and the order is still open.
  has_missed: Bool,    // It has closed with no answer of the viewer's own.
}

export query one(user: User, db: State, id: Text) -> OrderPage {
  claim succeeds == (user.role > Role.waiting.rank() and db.orders.has(id))
  claim if succeeds and db.is_valid() { result.is_true_to(db, id) }
  claim if succeeds and user.role < Role.organizer.rank() { result.has_only_ticks_of(user.id, db) }

  page(db, access.viewer(user), id)
}

pub inline fn page(db: State, viewer: Viewer, id: Str) -> OrderPage {
  claim succeeds == db.orders.has(id)
  claim if succeeds and db.is_valid() { result.is_true_to(db, id) }
  claim if succeeds and not viewer.is_organizer { result.has_only_ticks_of(viewer.id, db) }

  Order { organizer_id, details } = access.order(db, viewer, id)
  closing = access.closing(db, viewer, id)
  eaters = everyone_eating(db, viewer, id)
  served = served_pizzas(db, viewer, id)
  packed = boxed(served, details.menu, eaters)
  prove if db.is_valid() { suit_their_eaters(packed, db, id) } by {
    boxes_suit_their_eaters(packed, served, details.menu, db, id)
  }

  prove if db.is_valid() {
    eaters.sum(eater => eater.slices)
      == packed.sum(box => box.left.taken.size + box.right.taken.size)
  } by {
    counts_agree_over_boxes(packed, eaters)
  }

  OrderPage {
    id,
    details,
    organizer: account.name_of(db, organizer_id),
    closed: closing.map(it => Closed { by: account.name_of(db, it.organizer_id), at: it.at }),
    summary: summarize(id, packed, eaters),
    eaters,
    boxes: packed,
    usual: usual_choice(db, viewer, details.menu),
    may_organize: viewer.is_organizer and closing is none,
    has_missed: access.has_missed(db, viewer, id),
  }
}

// Those who answered, and then the latecomers.
fn everyone_eating(db: State, viewer: Viewer, id: Str) -> List<Eater> {
  claim if db.is_valid() { result.all_distinct(eater => eater.id) }
  claim if db.is_valid() {
    every eater in result {
      eater.slices >= 1
        and eater.slices == db.slices_asked(id, eater.id) + db.slices_taken(id, eater.id)
    }
  }

  claim every eater in result { eater.choice is none or eater.is_as_saved(db, viewer, id) }
  claim every eater_id: Text {
    if db.answer(id, eater_id) is not none or db.slices_taken(id, eater_id) > 0 {
      any eater in result { eater.id == eater_id }
    }
  }

  claim if db.is_valid() { name_everyone_served(result, db, id) }

  eaters = access.eaters(db, viewer, id) + access.latecomers(db, viewer, id)
  prove if db.is_valid() { name_everyone_served(eaters, db, id) } by {
    nobody_is_unnamed(eaters, db, id)
  }

  eaters
}

// The order's pizzas, with the slices that latecomers have taken.
inline fn served_pizzas(db: State, viewer: Viewer, id: Str) -> List<Pizza> {
  claim succeeds == db.orders.has(id)
  claim if succeeds and db.is_valid() { feed_everyone(result, db, id) }
  claim if succeeds and db.closings.row(id) is some(saved) {
    spares.are_handed_out(result, saved.pizzas, db.late(id))
  }

  claim if succeeds and not db.closings.has(id) { access.are_planned_for(result, db, id) }

  ordered = access.pizzas_of(db, viewer, id)
  if not db.closings.has(id) { return ordered }
  late = access.late_slices(db, viewer, id)
  prove if db.is_valid() { late.all(slice => 1 <= slice.box_number <= ordered.size) }
  served = spares.hand_out(ordered, late)
  prove if db.is_valid() { are_shared_out(served, db, id) } by { stay_shared_out(served, db, id) }
  served
}

pub fn summarize(order_id: Str, packed: [PizzaBox], eaters: [Eater]) -> Summary {
  Summary {
    order_id,
    pizzas: packed.map(box => box.name()),
    people: eaters.size,
    slices: eaters.sum(eater => eater.slices),
    spare: packed.sum(box => box.spare()),
  }
}

// The viewer's answer to the newest order that they've answered, as far as this menu has it.
fn usual_choice(db: State, viewer: Viewer, menu: Menu) -> Choice? {
  claim if result is some(usual) and not viewer.is_organizer {
    is_from_own_answer(usual, viewer.id, db, menu)
  }

  for (id, _) in access.orders(db, viewer, limit: 20) {
    if access.eater(db, viewer, id, viewer.id)?.choice is some(last) {
      return last.limited_to(menu)
    }
  }

  none
}

pub inline fn boxed(planned: [Pizza], menu: Menu, eaters: [Eater]) -> List<PizzaBox> {
  claim show_pizzas(result, planned, menu)
  claim every id: Text {
    result.sum(box => box.slices_for(id)) == planned.sum(pizza => pizza.slices_for(id))
  }

  claim have_names_from(result, eaters)

  labels =
    Map.of(eaters, it => (it.id, Slice { eater_id: it.id, name: it.name, is_mine: it.is_mine }))
  List.filled_by(planned.size, i => PizzaBox {
    number: i + 1,
    left: labeled(planned[i].left, menu, labels),
    right: labeled(planned[i].right, menu, labels),
  })
}

inline fn labeled(half: Half, menu: Menu, labels: Map<Text, Slice>) -> Side {
  proved require every id, label in labels { label.eater_id == id }
  claim shows_half(result, half, menu)
  claim every id: Text { result.slices_for(id) == half.slices_for(id) }
  claim every slice in result.taken { labels.get(slice.eater_id) == slice }

  taken = half.eater_ids.map(id => labels.get(id) else panic("every eater is listed"))
  Side { topping: half.topping, spare: menu.slices_per_pizza / 2 - taken.size, taken }
}

// ## What the claims mean

// Everyone has exactly the slices in their saved answer, all with toppings that they ticked, or
// else the spare ones that they took.
spec fn OrderPage.serves_everyone(self, db: State) -> Bool {
  every eater_id: Text {
    @boxes.sum(box => box.slices_for(eater_id))
      == db.slices_asked(@id, eater_id) + db.slices_taken(@id, eater_id)
  } and suit_their_eaters(@boxes, db, @id)
}

spec fn suit_their_eaters(packed: [PizzaBox], db: State, id: Str) -> Bool {
  opaque
  every box in packed {
    every side in [box.left, box.right] {
      every slice in side.taken {
        db.has_ticked(id, slice.eater_id, side.topping)
          or db.has_accepted(id, slice.eater_id, side.topping)
      }
    }
  }
}

// The same of the pizzas before they're boxed, and no half has more eaters than slices.
spec fn feed_everyone(served: [Pizza], db: State, id: Str) -> Bool {
  every eater_id: Text {
    served.sum(pizza => pizza.slices_for(eater_id))
      == db.slices_asked(id, eater_id) + db.slices_taken(id, eater_id)
  } and are_shared_out(served, db, id)
}

spec fn are_shared_out(served: [Pizza], db: State, id: Str) -> Bool {
  every pizza in served {
    is_shared_out(pizza.left, db, id) and is_shared_out(pizza.right, db, id)
  }
}

// Everyone on a closed order's pizzas is among the eaters, once the latecomers are added to both.
spec fn name_everyone_served(eaters: [Eater], db: State, id: Str) -> Bool {
  saved = db.closings.row(id) else return true
  every served: List<Pizza> {
    if spares.are_handed_out(served, saved.pizzas, db.late(id)) {
      every pizza in served {
        name_all_of(eaters, pizza.left) and name_all_of(eaters, pizza.right)
      }
    }
  }
}

spec fn name_all_of(eaters: [Eater], half: Half) -> Bool {
  every eater_id in half.eater_ids {
    any eater in eaters { eater.id == eater_id }
  }
}

spec fn is_shared_out(half: Half, db: State, id: Str) -> Bool {
  db.orders.row(id) is some(order)
    and half.eater_ids.size <= order.details.menu.slices_per_pizza / 2
    and every eater_id in half.eater_ids {
      db.has_ticked(id, eater_id, half.topping) or db.has_accepted(id, eater_id, half.topping)
    }
}

// Each slice is someone's or spare, and the totals count it once.
spec fn OrderPage.counts_every_slice(self) -> Bool {
  size = @details.menu.slices_per_pizza
  every box in @boxes {
    every side in [box.left, box.right] {
      side.spare >= 0 and side.taken.size + side.spare == size / 2
    }
  }
    and @summary.pizzas.size == @boxes.size
    and @summary.spare == @boxes.sum(box => box.left.spare + box.right.spare)
    and @summary.slices == @boxes.sum(box => box.left.taken.size + box.right.taken.size)
}

// The boxes hold the pizzas that were fixed at closing, with the latecomers added, or until then,
// what the brief's rule gives.
spec fn OrderPage.has_its_pizzas(self, db: State) -> Bool {
  if db.closings.row(@id) is some(saved) {
    any served: List<Pizza> {
      spares.are_handed_out(served, saved.pizzas, db.late(@id))
        and show_pizzas(@boxes, served, @details.menu)
    }
  } else {
    any planned: List<Pizza> {
      access.are_planned_for(planned, db, @id) and show_pizzas(@boxes, planned, @details.menu)
    }
  }
}

// Everyone who has a slice is listed once, with the number that they asked for, and nobody else is.
spec fn OrderPage.lists_its_eaters(self, db: State) -> Bool {
  have_names_from(@boxes, @eaters)
    and @eaters.all_distinct(eater => eater.id)
    and every eater in @eaters {
      eater.slices >= 1
        and eater.slices == db.slices_asked(@id, eater.id) + db.slices_taken(@id, eater.id)
    }
    and @summary.people == @eaters.size
}

spec fn OrderPage.is_true_to(self, db: State, id: Str) -> Bool {
  @id == id
    and @details == db.orders.row(id)?.details
    and (@closed is none) == (db.closings.row(id) is none)
    and @serves_everyone(db)
    and @counts_every_slice()
    and @has_its_pizzas(db)
    and @lists_its_eaters(db)
}

// Each list of ticks on the page is from an answer that this member gave.
spec fn OrderPage.has_only_ticks_of(self, user_id: Str, db: State) -> Bool {
  every eater in @eaters {
    if eater.choice is some(choice) {
      db.answers.row((@id, eater.id))?.owner == user_id
        and db.answer(@id, eater.id)?.choice == choice
    }
  } and if @usual is some(usual) { is_from_own_answer(usual, user_id, db, @details.menu) }
}

spec fn is_from_own_answer(usual: Choice, user_id: Str, db: State, menu: Menu) -> Bool {
  any order_id: Text {
    db.answers.row((order_id, user_id))?.owner == user_id
      and db.answer(order_id, user_id) is some(answer)
      and usual.is_as_given(answer.choice, menu)
  }
}

// The side has the half's topping and its eaters, and shows every other slice as spare.
spec fn shows_half(side: Side, half: Half, menu: Menu) -> Bool {
  side.topping == half.topping
    and side.taken.map(slice => slice.eater_id) == half.eater_ids
    and side.taken.size + side.spare == menu.slices_per_pizza / 2
}

// There's a box for each pizza, numbered from 1.
spec fn show_pizzas(packed: [PizzaBox], planned: [Pizza], menu: Menu) -> Bool {
  packed.size == planned.size and every i, box in packed {
    box.number == i + 1
      and shows_half(box.left, planned[i].left, menu)
      and shows_half(box.right, planned[i].right, menu)
  }
}

spec fn have_names_from(packed: [PizzaBox], eaters: [Eater]) -> Bool {
  every box in packed {
    names_its_eaters(box.left, eaters) and names_its_eaters(box.right, eaters)
  }
}

spec fn names_its_eaters(side: Side, eaters: [Eater]) -> Bool {
  every slice in side.taken {
    any eater in eaters {
      eater.id == slice.eater_id and eater.name == slice.name and eater.is_mine == slice.is_mine
    }
  }
}

// The first screen shows every open order, so one that panicked would lock the whole club out. This
// proves that no `panic` of ours is reached, which is why the functions that lead to one are
// `inline`. It leaves out a total's overflow, and the store's own checks. Nothing calls it.
pub fn can_always_be_shown(db: State, viewer: Viewer, id: Str) {
  proved require db.is_valid()
  claim never panics except [
    prelude.Slice.sum,
    boxes.PizzaBox.spare,
    store.panic_too_many_rows,
    store.panic_key_has_wrong_type,
    store.panic_missing_row,
  ]

  _ = page(db, viewer, id)
}
