import ../share/money { Amount }

// Each appetite is a party's slices and people.
fn split_among(pizzas: Amount, extras: Amount, appetites: [(Int, Int)]) -> List<Money> {
  parties = appetites.map(((slices, people)) => Party { member_id: "", slices, people })
  shares(Bill { pizzas, extras }, parties)
}

expect split_among(30.00, 6.00, [(5, 1), (3, 1), (2, 1)]) == [17.00, 11.00, 8.00]
expect split_among(25.99, 5.00, [(5, 1), (3, 1), (2, 1)]) == [14.66, 9.46, 6.87]
expect split_among(10.00, 0.00, [(2, 1), (2, 1), (2, 1)]) == [3.34, 3.33, 3.33]
expect split_among(20.00, 6.00, [(5, 2), (1, 1), (2, 1)]) == [15.50, 4.00, 6.50]
expect split_among(0.00, 0.00, [(5, 1), (3, 1)]) == [0.00, 0.00]
expect split_among(99_999.99, 99_999.99, [(4800, 200)]) == [199_999.98]

// Rounding the pizzas and the extras apart would charge the first party both cents.
expect split_among(0.01, 0.01, [(1, 1), (1, 1)]) == [0.01, 0.01]

expect into_parties([("ann", 3), ("bo", 1), ("ann", 2)], ["cy", "bo", "ann"]) == [
  Party { member_id: "bo", slices: 1, people: 1 },
  Party { member_id: "ann", slices: 5, people: 2 },
]

// The rule in NOTES.md, a cent at a time.
fn plain_shares(pizzas: Amount, extras: Amount, appetites: [(Int, Int)]) -> List<Money> {
  (all_slices, all_people) = (appetites.sum(it => it.0), appetites.sum(it => it.1))
  var cents = List<Int>(), dropped = List<Int>()
  for (slices, people) in appetites {
    exact = pizzas.units * slices * all_people + extras.units * people * all_slices
    cents.push(exact / (all_slices * all_people))
    dropped.push(exact % (all_slices * all_people))
  }

  while cents.sum() < pizzas.units + extras.units {
    var payer = 0
    for i, fraction in dropped {
      if fraction > dropped[payer] { payer = i }
    }

    cents[payer] += 1
    dropped[payer] = -1
  }

  cents.map(it => Money.units(it))
}

// Small numbers make ties common.
type Few = Int where 1 <= it <= 4
type Parties = List<(Few, Few)> where it.size >= 1

test "leftover cents go where the plain rule puts them" (
  pizzas: Amount,
  extras: Amount,
  drawn: Parties,
) {
  appetites = drawn.map(((slices_each, people)) => (Int(slices_each) * people, Int(people)))
  expect split_among(pizzas, extras, appetites) == plain_shares(pizzas, extras, appetites)
}

test "the largest bill is split among the largest crowd" {
  sizes = each(1, 7)
  appetites = List.filled_by(200, i => (24 - i % sizes, 1))
  expect split_among(99_999.99, 99_999.98, appetites)
    == plain_shares(99_999.99, 99_999.98, appetites)
}
