// The rules for bills, shares and entries.
part of state

inline fn guard_money(before: State, after: State, edit tx: Tx) {
  kept_bills = tx.keeps_rule(
    "only an organizer changes a bill, a share or an entry",
    may_change_bills(before, after, tx),
  )
  proved require kept_bills

  kept_shares =
    tx.keeps_rule("a share changes only when the bill does", leaves_shares(before, after))
  proved require kept_shares

  kept_revisions = tx.keeps_rule(
    "a share's revision goes up when it or its entries change",
    counts_revisions(before, after),
  )
  proved require kept_revisions

  kept_open = tx.keeps_rule("an open order has no bill", bills_only_closed_orders(before, after))
  proved require kept_open
}

fn may_change_bills(before: State, after: State, tx: Tx) -> Bool {
  after.bills.all_changes(before.bills, (_, _, _) => is_by(tx, :organizer))
    and after.shares.all_changes(before.shares, (_, _, _) => is_by(tx, :organizer))
}

fn leaves_shares(before: State, after: State) -> Bool {
  after.shares.all_changes(before.shares, (key, old_row, new_row) => {
    stored = new_row else return false
    (old_bill, bill) = (before.bills.get(key.0), after.bills.get(key.0))
    is_new_bill = old_bill?.pizzas != bill?.pizzas or old_bill?.extras != bill?.extras
    is_same = old_row is some(was) and opened(was).amount == opened(stored).amount
    stored.owner == key.1 and (is_new_bill or is_same)
  })
}

// This is how a screen that's behind is noticed, even if a change has been undone since.
fn counts_revisions(before: State, after: State) -> Bool {
  after.shares.all_changes(before.shares, (key, old_row, new_row) => {
    (some(old_stored), some(stored)) = (old_row, new_row) else return true
    if old_stored.owner != key.1 { return true }  // `leaves_shares` lets no such row be saved.
    (was, share) = (opened(old_stored), opened(stored))
    share.revision > was.revision
      or (share.revision == was.revision
        and share.amount == was.amount
        and share.entries == was.entries)
  })
}

fn bills_only_closed_orders(before: State, after: State) -> Bool {
  after.bills.all_changes(before.bills, (id, _, _) => after.closings.has(id))
}

// A share can't change without its bill, so this only adds up those of a bill that has changed.
fn shares_add_up(before: State, after: State) -> Bool {
  after.bills.all_changes(before.bills, (id, _, new_bill) => {
    bill = new_bill else return after.shares.count_under(id) == 0
    after.shares.all().under(id).values().sum(stored => opened(stored).amount.units)
      == bill.pizzas.units + bill.extras.units
  })
}
