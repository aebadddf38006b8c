// The steps by which an order's page is proved to keep src/orders/promises.stet. They show that the
// pizzas suit their eaters once latecomers are added, that all of those eaters are listed, and that
// the totals agree. None of this is a promise in itself.
part of orders

// ## The pizzas suit their eaters

// Everyone has exactly the slices that they asked for or took, on halves that suit them.
spec fn pizzas_hold_what_was_asked_for(served: [Pizza], db: State, id: Str) -> Bool {
  every eater_id: Text {
    served.sum(pizza => pizza.slices_for(eater_id))
      == db.slices_asked(id, eater_id) + db.slices_taken(id, eater_id)
  } and all_halves_suit_their_eaters(served, db, id)
}

spec fn all_halves_suit_their_eaters(served: [Pizza], db: State, id: Str) -> Bool {
  every pizza in served {
    half_suits_its_eaters(pizza.left, db, id) and half_suits_its_eaters(pizza.right, db, id)
  }
}

// The half has no more eaters than slices, and each of them ticked or accepted its topping.
spec fn half_suits_its_eaters(half: Half, db: State, id: Str) -> Bool {
  db.orders.row(id) is some(order)
    and half.eater_ids.size <= order.details.menu.slices_per_pizza / 2
    and every eater_id in half.eater_ids {
      db.has_ticked(id, eater_id, half.topping) or db.has_accepted(id, eater_id, half.topping)
    }
}

// Each half of a closed order still has room for its eaters once its latecomers are added, and each
// of those has accepted its topping.
proof fn latecomers_fit_every_half(served: [Pizza], db: State, id: Str) {
  require db.is_valid()
  require db.closings.row(id) is some(saved)
    and spares.are_handed_out(served, saved.pizzas, db.late(id))

  claim all_halves_suit_their_eaters(served, db, id)

  prove every i in 0..served.size {
    half_suits_its_eaters(served[i].left, db, id) and half_suits_its_eaters(served[i].right, db, id)
  } by {
    latecomers_fit_one_half(served[i].left, db, id, i, :left)
    latecomers_fit_one_half(served[i].right, db, id, i, :right)
  }
}

// The same for one half of the pizza at `i`.
proof fn latecomers_fit_one_half(served: Half, db: State, id: Str, i: Int, half: WhichHalf) {
  require db.is_valid()
  require db.closings.row(id) is some(saved)
    and 0 <= i < saved.pizzas.size
    and spares.has_gained(
      served,
      saved.pizzas[i].half(half),
      spares.takers(db.late(id), i + 1, half),
    )

  claim half_suits_its_eaters(served, db, id)

  saved = db.closings.row(id) else return
  order = db.orders.row(id) else return
  ordered = saved.pizzas[i].half(half)
  late = db.late(id)
  prove db.has_only_given_spares(id)
  prove half_suits_its_eaters(ordered, db, id)
  prove spares.takers(late, i + 1, half).size
    == late.count(it => it.box_number == i + 1 and it.half == half)

  prove served.eater_ids.size <= order.details.menu.slices_per_pizza / 2
}

// Boxes that show those pizzas give each eater the same toppings.
proof fn boxing_keeps_toppings(
  packed: [PizzaBox],
  served: [Pizza],
  menu: Menu,
  db: State,
  id: Str,
) {
  require pizzas_hold_what_was_asked_for(served, db, id) and boxes_show_pizzas(packed, served, menu)
  claim boxes_have_accepted_toppings(packed, db, id)
}

// ## Every eater is listed

// Everyone on a closed order's pizzas is among the eaters, once the latecomers are added to both.
spec fn everyone_served_is_listed(eaters: [Eater], db: State, id: Str) -> Bool {
  saved = db.closings.row(id) else return true
  every served: List<Pizza> {
    if spares.are_handed_out(served, saved.pizzas, db.late(id)) {
      every pizza in served {
        everyone_on_half_is_listed(eaters, pizza.left)
          and everyone_on_half_is_listed(eaters, pizza.right)
      }
    }
  }
}

spec fn everyone_on_half_is_listed(eaters: [Eater], half: Half) -> Bool {
  every eater_id in half.eater_ids {
    any eater in eaters { eater.id == eater_id }
  }
}

// A list of all who answered or came late has everyone who is on a half.
proof fn listing_misses_nobody(eaters: [Eater], db: State, id: Str) {
  require db.is_valid()
  require every eater_id: Text {
    if db.answer(id, eater_id) is not none or db.slices_taken(id, eater_id) > 0 {
      any eater in eaters { eater.id == eater_id }
    }
  }

  claim everyone_served_is_listed(eaters, db, id)

  saved = db.closings.row(id) else return
  prove every served: List<Pizza> {
    if spares.are_handed_out(served, saved.pizzas, db.late(id)) {
      all_halves_suit_their_eaters(served, db, id)
    }
  } by {
    latecomers_fit_every_half(served, db, id)
  }

  prove every half: Half {
    if half_suits_its_eaters(half, db, id) { everyone_on_half_is_listed(eaters, half) }
  }
}

// ## The totals agree

// Counting the taken slices eater by eater gives the same total as counting them box by box.
proof fn counts_agree_over_boxes(packed: [PizzaBox], eaters: [Eater]) {
  require eaters.all_distinct(eater => eater.id)
  require boxes_are_labeled_from(packed, eaters)

  claim eaters.sum(eater => packed.sum(box => box.slices_for(eater.id)))
    == packed.sum(box => box.left.taken.size + box.right.taken.size)

  if packed.last() is some(last) {
    counts_agree_over_boxes(packed[..packed.size - 1], eaters)
    counts_agree_over_one_side(last.left.taken, eaters)
    counts_agree_over_one_side(last.right.taken, eaters)
  }
}

proof fn counts_agree_over_one_side(taken: [Slice], eaters: [Eater]) {
  require eaters.all_distinct(eater => eater.id)
  require every slice in taken {
    any eater in eaters { eater.id == slice.eater_id }
  }

  claim eaters.sum(eater => taken.count(slice => slice.eater_id == eater.id)) == taken.size

  if taken.last() is some(last) {
    counts_agree_over_one_side(taken[..taken.size - 1], eaters)
    prove eaters.count(eater => eater.id == last.eater_id) == 1
  }
}
