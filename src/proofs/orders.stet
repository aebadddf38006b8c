// Lemmas for the totals on an order's page.
part of orders

// Counting the taken slices eater by eater gives the same total as counting them box by box.
proof fn counts_agree_over_boxes(packed: [PizzaBox], eaters: [Eater]) {
  require eaters.all_distinct(eater => eater.id)
  require have_names_from(packed, eaters)

  claim eaters.sum(eater => packed.sum(box => box.slices_for(eater.id)))
    == packed.sum(box => box.left.taken.size + box.right.taken.size)

  if packed.last() is some(last) {
    counts_agree_over_boxes(packed[..packed.size - 1], eaters)
    counts_agree_over_one_side(last.left.taken, eaters)
    counts_agree_over_one_side(last.right.taken, eaters)
  }
}

proof fn counts_agree_over_one_side(taken: [Slice], eaters: [Eater]) {
  require eaters.all_distinct(eater => eater.id)
  require every slice in taken {
    any eater in eaters { eater.id == slice.eater_id }
  }

  claim eaters.sum(eater => taken.count(slice => slice.eater_id == eater.id)) == taken.size

  if taken.last() is some(last) {
    counts_agree_over_one_side(taken[..taken.size - 1], eaters)
    prove eaters.count(eater => eater.id == last.eater_id) == 1
  }
}

// Each half of a closed order still has room for its eaters once its latecomers are added, and each
// of those has accepted its topping.
proof fn stay_shared_out(served: [Pizza], db: State, id: Str) {
  require db.is_valid()
  require db.closings.row(id) is some(saved)
    and spares.are_handed_out(served, saved.pizzas, db.late(id))

  claim are_shared_out(served, db, id)

  prove every i in 0..served.size {
    is_shared_out(served[i].left, db, id) and is_shared_out(served[i].right, db, id)
  } by {
    stays_shared_out(served[i].left, db, id, i, :left)
    stays_shared_out(served[i].right, db, id, i, :right)
  }
}

// The same for one half of the pizza at `i`.
proof fn stays_shared_out(served: Half, db: State, id: Str, i: Int, half: WhichHalf) {
  require db.is_valid()
  require db.closings.row(id) is some(saved)
    and 0 <= i < saved.pizzas.size
    and spares.has_gained(
      served,
      saved.pizzas[i].half(half),
      spares.takers(db.late(id), i + 1, half),
    )

  claim is_shared_out(served, db, id)

  saved = db.closings.row(id) else return
  order = db.orders.row(id) else return
  ordered = saved.pizzas[i].half(half)
  late = db.late(id)
  prove db.has_only_given_spares(id)
  prove is_shared_out(ordered, db, id)
  prove spares.takers(late, i + 1, half).size
    == late.count(it => it.box_number == i + 1 and it.half == half)

  prove served.eater_ids.size <= order.details.menu.slices_per_pizza / 2
}

proof fn boxes_suit_their_eaters(
  packed: [PizzaBox],
  served: [Pizza],
  menu: Menu,
  db: State,
  id: Str,
) {
  require feed_everyone(served, db, id) and show_pizzas(packed, served, menu)
  claim suit_their_eaters(packed, db, id)
}

proof fn nobody_is_unnamed(eaters: [Eater], db: State, id: Str) {
  require db.is_valid()
  require every eater_id: Text {
    if db.answer(id, eater_id) is not none or db.slices_taken(id, eater_id) > 0 {
      any eater in eaters { eater.id == eater_id }
    }
  }

  claim name_everyone_served(eaters, db, id)

  saved = db.closings.row(id) else return
  prove every served: List<Pizza> {
    if spares.are_handed_out(served, saved.pizzas, db.late(id)) { are_shared_out(served, db, id) }
  } by {
    stay_shared_out(served, db, id)
  }

  prove every half: Half {
    if is_shared_out(half, db, id) { name_all_of(eaters, half) }
  }
}
