// The rules for orders, their answers and their closing.
part of state

inline fn guard_orders(before: State, after: State, edit tx: Tx) {
  kept_orders = tx.keeps_rule(
    "only an organizer starts, edits, cancels or closes an order",
    may_change_orders(before, after, tx),
  )
  proved require kept_orders

  kept_answers = tx.keeps_rule(
    "only you choose your slices, though an organizer can remove them",
    may_change_answers(before, after, tx),
  )
  proved require kept_answers

  kept_closed = tx.keeps_rule("a closed order never changes", leaves_closed_orders(before, after))
  proved require kept_closed

  // These two are proved as part of `is_valid`.
  tx.guard_rule("every answer has a topping that's on the menu", leaves_nobody_out(before, after))
  tx.guard_rule(
    "an order closes with exactly the slices that were asked for",
    closes_in_full(before, after),
  )
}

fn may_change_orders(before: State, after: State, tx: Tx) -> Bool {
  after.orders.all_changes(before.orders, (_, _, _) => is_by(tx, :organizer))
    and after.closings.all_changes(before.closings, (_, _, _) => is_by(tx, :organizer))
}

fn may_change_answers(before: State, after: State, tx: Tx) -> Bool {
  after.answers.all_changes(before.answers, (key, old_answer, new_answer) => {
    was_theirs = old_answer is none or old_answer?.owner == tx.user_id
    saved = new_answer else return was_theirs or is_by(tx, :organizer)
    is_in_its_place = key.1 == tx.user_id or opened(saved).guest_name is not none
    was_theirs and saved.owner == tx.user_id and is_in_its_place and is_by(tx, :member)
  })
}

fn leaves_closed_orders(before: State, after: State) -> Bool {
  after.closings.all_old_rows(before.closings, _ => false)
    and after.orders.all_changes(
      before.orders,
      (id, old_order, _) => old_order is none or not after.closings.has(id),
    )
    and after.answers.all_changes(before.answers, (key, _, _) => not after.closings.has(key.0))
}

fn leaves_nobody_out(before: State, after: State) -> Bool {
  after.orders.all_changes(before.orders, (id, _, _) => after.can_all_eat(id))
    and after.answers.all_changes(before.answers, (key, _, _) => after.can_all_eat(key.0))
}

fn closes_in_full(before: State, after: State) -> Bool {
  after.closings.all_changes(before.closings, (id, _, _) => after.passes_audit(id))
}

fn leaves_no_stray_answer(before: State, after: State) -> Bool {
  after.answers.all_changes(
    before.answers,
    (key, _, answer) => answer is none or after.orders.has(key.0),
  )
    and after.orders.all_changes(
      before.orders,
      (id, _, order) => order is not none or after.answers.count_under(id) == 0,
    )
}
