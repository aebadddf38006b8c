// The rules for the spare slices that latecomers take.
part of state

inline fn guard_spare_slices(before: State, after: State, edit tx: Tx) {
  kept_late = tx.keeps_rule(
    "only you take or put back your spare slices",
    may_change_late_slices(before, after, tx),
  )
  proved require kept_late

  kept_billed = tx.keeps_rule(
    "no spare slice is taken or put back once there's a bill",
    leaves_billed_slices(before, after),
  )
  proved require kept_billed

  // This is proved as part of `is_valid`.
  tx.guard_rule("a spare slice goes to one latecomer at most", gives_only_spares(before, after))
}

fn may_change_late_slices(before: State, after: State, tx: Tx) -> Bool {
  after.late_slices.all_changes(before.late_slices, (_, old_row, new_row) => {
    is_by(tx, :member)
      and (old_row else []).filter(slice => slice.member_id != tx.user_id)
        == (new_row else []).filter(slice => slice.member_id != tx.user_id)
  })
}

fn leaves_billed_slices(before: State, after: State) -> Bool {
  after.late_slices.all_changes(before.late_slices, (id, _, _) => not after.bills.has(id))
}

fn gives_only_spares(before: State, after: State) -> Bool {
  after.late_slices.all_changes(before.late_slices, (id, _, _) => after.could_spare(id))
}
