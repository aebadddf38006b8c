// Lemmas for splitting a bill.
part of split

proof fn weights_add_up(parties: [Party], per_slice: Int, per_person: Int) {
  claim parties.sum(it => per_slice * it.slices + per_person * it.people)
    == per_slice * parties.sum(it => it.slices) + per_person * parties.sum(it => it.people)

  if not parties.is_empty() {
    weights_add_up(parties[..parties.size - 1], per_slice, per_person)
  }
}

proof fn total_cancels(total: Int, share: Int, cent: Int, weight: Int) {
  require total > 0 and (share * (total * cent) - total * weight).abs() < total * cent
  claim (share * cent - weight).abs() < cent
}
