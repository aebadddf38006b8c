// Lemmas for the totals on an order's page.
part of orders

// Counting the taken slices eater by eater gives the same total as counting them box by box.
proof fn shares_add_up(packed: [PizzaBox], eaters: [Eater]) {
  require eaters.all_distinct(eater => eater.id)
  require have_names_from(packed, eaters)

  claim eaters.sum(eater => packed.sum(box => box.slices_for(eater.id)))
    == packed.sum(box => box.left.taken.size + box.right.taken.size)

  if packed.last() is some(last) {
    shares_add_up(packed[..packed.size - 1], eaters)
    slices_add_up(last.left.taken, eaters)
    slices_add_up(last.right.taken, eaters)
  }
}

proof fn slices_add_up(taken: [Slice], eaters: [Eater]) {
  require eaters.all_distinct(eater => eater.id)
  require every slice in taken {
    any eater in eaters { eater.id == slice.eater_id }
  }

  claim eaters.sum(eater => taken.count(slice => slice.eater_id == eater.id)) == taken.size

  if taken.last() is some(last) {
    slices_add_up(taken[..taken.size - 1], eaters)
    prove eaters.count(eater => eater.id == last.eater_id) == 1
  }
}
