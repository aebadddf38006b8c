// Splitting a bill into shares.
part proofs/split

import ../share/money { Money }
import ./records { Bill }

// A member and their guests, as far as they eat.
pub data Party { member_id: Text, slices: Int, people: Int } where slices >= 1 and people >= 1

// Groups the eaters, who either answered or came late. Each has the id of the member who pays for
// them, and their slices.
// `oldest_first` has the id of every account, and the parties come in that order.
pub fn into_parties(eaters: [(Text, Int)], oldest_first: [Text]) -> List<Party> {
  claim are_parties_of(result, eaters)

  var by_member = Map<Text, Party>()
  for at, (member_id, slices) in eaters {
    invariant every id, party in by_member { party.member_id == id }
    invariant every id: Text {
      (by_member.get(id)?.slices else 0) == slices_of(id, eaters[..at])
        and (by_member.get(id)?.people else 0) == eaters[..at].count(it => it.0 == id)
    }

    so_far = by_member.get(member_id)
    party = Party {
      member_id,
      slices: (so_far?.slices else 0) + slices,
      people: (so_far?.people else 0) + 1,
    }

    by_member[member_id] = party
  }

  var places = Map<Text, Int>()
  for place, id in oldest_first { places[id] = place }
  by_member.values().sorted_by(
    party => Int(places.get(party.member_id) else panic("whoever answered has an account"))
  )
}

// Gives each party's share. In a tie for a leftover cent, the earlier party pays it.
pub fn shares(bill: Bill, parties: [Party]) -> List<Money> {
  require not parties.is_empty()
  claim result.size == parties.size
  claim result.sum(share => share.units) == bill.pizzas.units + bill.extras.units
  claim every i, party in parties { is_within_a_cent(result[i], party, bill, parties) }

  // Nobody is paid to eat.
  claim every share in result { share >= 0 }

  total = Money(bill.pizzas) + bill.extras
  if total == 0 { return List.filled(parties.size, Money(0)) }

  // A weight is the party's exact share in cents, times `slices * people` to make it whole. So the
  // pizzas and the extras are rounded together, and only once.
  (slices, people) = (parties.sum(it => it.slices), parties.sum(it => it.people))
  (per_slice, per_person) = (bill.pizzas.units * people, bill.extras.units * slices)
  weights = parties.map(it => per_slice * it.slices + per_person * it.people)
  proof weights_add_up(parties, per_slice, per_person)
  prove weights.sum() == total.units * (slices * people)

  amounts = total.split_by_weights(weights) else panic("someone has a share of the total")
  prove every i, weight in weights {
    (amounts[i].units * (slices * people) - weight).abs() < slices * people
  } by {
    total_cancels(total.units, amounts[i].units, slices * people, weight)
  }

  amounts
}

// Each member who pays for an eater has one party, with all of their slices and people.
pub spec fn are_parties_of(parties: [Party], eaters: [(Text, Int)]) -> Bool {
  parties.all_distinct(party => party.member_id)
    and every party in parties {
      party.slices == slices_of(party.member_id, eaters)
        and party.people == eaters.count(it => it.0 == party.member_id)
    }
    and every eater in eaters {
      any party in parties { party.member_id == eater.0 }
    }
}

spec fn slices_of(member_id: Str, eaters: [(Text, Int)]) -> Int {
  eaters.sum(it => if it.0 == member_id { it.1 } else { 0 })
}

// The exact share is pizzas × their slices ÷ all slices + extras × their people ÷ all people. Both
// sides are multiplied by the two divisors, so that nothing is rounded.
pub spec fn is_within_a_cent(share: Money, party: Party, bill: Bill, parties: [Party]) -> Bool {
  (slices, people) = (parties.sum(it => it.slices), parties.sum(it => it.people))
  exact = bill.pizzas.units * party.slices * people + bill.extras.units * party.people * slices
  (share.units * (slices * people) - exact).abs() < slices * people
}
