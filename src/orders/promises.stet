// What an order's page promises its readers. The claims in src/orders.stet say that it keeps these,
// and the steps that only their proofs need are in src/proofs/orders.stet.
part of orders

// ## The page is true to what's saved

// The page is that order's, and keeps each of the next four promises.
spec fn OrderPage.is_true_to(self, db: State, id: Str) -> Bool {
  @id == id
    and @details == db.orders.row(id)?.details
    and (@closed is none) == (db.closings.row(id) is none)
    and @gives_what_was_asked_for(db)
    and @counts_every_slice()
    and @has_its_pizzas(db)
    and @lists_its_eaters(db)
}

// Everyone has exactly the slices in their saved answer, all with toppings that they ticked, or
// else the spare ones that they took.
spec fn OrderPage.gives_what_was_asked_for(self, db: State) -> Bool {
  every eater_id: Text {
    @boxes.sum(box => box.slices_for(eater_id))
      == db.slices_asked(@id, eater_id) + db.slices_taken(@id, eater_id)
  } and boxes_have_accepted_toppings(@boxes, db, @id)
}

// Each slice is someone's or spare, and the totals count it once.
spec fn OrderPage.counts_every_slice(self) -> Bool {
  size = @details.menu.slices_per_pizza
  every box in @boxes {
    every side in [box.left, box.right] {
      side.spare >= 0 and side.taken.size + side.spare == size / 2
    }
  }
    and @summary.pizzas.size == @boxes.size
    and @summary.spare == @boxes.sum(box => box.left.spare + box.right.spare)
    and @summary.slices == @boxes.sum(box => box.left.taken.size + box.right.taken.size)
}

// The boxes hold the pizzas that were fixed at closing, with the latecomers added, or until then,
// what the brief's rule gives.
spec fn OrderPage.has_its_pizzas(self, db: State) -> Bool {
  if db.closings.row(@id) is some(saved) {
    any served: List<Pizza> {
      spares.are_handed_out(served, saved.pizzas, db.late(@id))
        and boxes_show_pizzas(@boxes, served, @details.menu)
    }
  } else {
    any planned: List<Pizza> {
      access.are_planned_for(planned, db, @id) and boxes_show_pizzas(@boxes, planned, @details.menu)
    }
  }
}

// Everyone who has a slice is listed once, with the number that they asked for, and nobody else is.
spec fn OrderPage.lists_its_eaters(self, db: State) -> Bool {
  boxes_are_labeled_from(@boxes, @eaters)
    and @eaters.all_distinct(eater => eater.id)
    and every eater in @eaters {
      eater.slices >= 1
        and eater.slices == db.slices_asked(@id, eater.id) + db.slices_taken(@id, eater.id)
    }
    and @summary.people == @eaters.size
}

// ## What those say of the boxes

// Each slice has a topping that its eater ticked, or accepted by taking it as a spare.
spec fn boxes_have_accepted_toppings(packed: [PizzaBox], db: State, id: Str) -> Bool {
  opaque
  every box in packed {
    every side in [box.left, box.right] {
      every slice in side.taken {
        db.has_ticked(id, slice.eater_id, side.topping)
          or db.has_accepted(id, slice.eater_id, side.topping)
      }
    }
  }
}

// There's a box for each pizza, numbered from 1.
spec fn boxes_show_pizzas(packed: [PizzaBox], planned: [Pizza], menu: Menu) -> Bool {
  packed.size == planned.size and every i, box in packed {
    box.number == i + 1
      and side_shows_half(box.left, planned[i].left, menu)
      and side_shows_half(box.right, planned[i].right, menu)
  }
}

// The side has the half's topping and its eaters, and shows every other slice as spare.
spec fn side_shows_half(side: Side, half: Half, menu: Menu) -> Bool {
  side.topping == half.topping
    and side.taken.map(slice => slice.eater_id) == half.eater_ids
    and side.taken.size + side.spare == menu.slices_per_pizza / 2
}

// Each slice has the name of one of these eaters, and is marked as the viewer's if they are.
spec fn boxes_are_labeled_from(packed: [PizzaBox], eaters: [Eater]) -> Bool {
  every box in packed {
    side_is_labeled_from(box.left, eaters) and side_is_labeled_from(box.right, eaters)
  }
}

spec fn side_is_labeled_from(side: Side, eaters: [Eater]) -> Bool {
  every slice in side.taken {
    any eater in eaters {
      eater.id == slice.eater_id and eater.name == slice.name and eater.is_mine == slice.is_mine
    }
  }
}

// ## A member is sent nobody else's ticks

// Each list of ticks on the page is from an answer that this member gave.
spec fn OrderPage.has_only_ticks_of(self, user_id: Str, db: State) -> Bool {
  every eater in @eaters {
    if eater.choice is some(choice) {
      db.answers.row((@id, eater.id))?.owner == user_id
        and db.answer(@id, eater.id)?.choice == choice
    }
  } and if @usual is some(usual) { is_from_own_answer(usual, user_id, db, @details.menu) }
}

spec fn is_from_own_answer(usual: Choice, user_id: Str, db: State, menu: Menu) -> Bool {
  any order_id: Text {
    db.answers.row((order_id, user_id))?.owner == user_id
      and db.answer(order_id, user_id) is some(answer)
      and usual.is_as_given(answer.choice, menu)
  }
}

// ## An order can always be shown

// The first screen shows every open order, so one that panicked would lock the whole club out. This
// proves that no `panic` of ours is reached, which is why the functions that lead to one are
// `inline`. It leaves out a total's overflow, and the store's own checks. Nothing calls it.
pub fn can_always_be_shown(db: State, viewer: Viewer, id: Str) {
  proved require db.is_valid()
  claim never panics except [
    prelude.Slice.sum,
    boxes.PizzaBox.spare,
    store.panic_too_many_rows,
    store.panic_key_has_wrong_type,
    store.panic_missing_row,
  ]

  _ = page(db, viewer, id)
}
