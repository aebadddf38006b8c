// Builds an order half a pizza at a time, always with the topping that covers the most slices that
// are still wanted.

// The slices that someone still wants, and the toppings that they'd eat.
pub data Want { eater_id: Text, slices: u8, toppings: List<Text> }

fn Want.would_take(self, topping: Str) -> Bool { @slices > 0 and @toppings.has(topping) }

// `eater_ids` has an id for each slice that's taken. The half's other slices are spare.
pub data Half { topping: Text, eater_ids: List<Text> = [] }

pub fn Half.slices_for(self, eater_id: Str) -> Int { @eater_ids.count(id => id == eater_id) }

pub spec fn slices_wanted(wants: [Want], eater_id: Str) -> Int {
  wants.sum(want => if want.eater_id == eater_id { Int(want.slices) } else { 0 })
}

pub spec fn has_ticked(wants: [Want], eater_id: Str, topping: Str) -> Bool {
  any want in wants { want.eater_id == eater_id and want.toppings.has(topping) }
}

// No more slices are taken than the half has, and only by people who ticked its topping.
pub spec fn Half.suits(self, wants: [Want], half_size: Int) -> Bool {
  @eater_ids.size <= half_size and every id in @eater_ids { has_ticked(wants, id, @topping) }
}

// How many of the wanted slices could have this topping.
spec fn covered_by(topping: Str, wants: [Want]) -> Int {
  wants.sum(want => if want.toppings.has(topping) { Int(want.slices) } else { 0 })
}

// A running count of `covered_by`, since counting afresh for each half is too slow for a big order.
data Demand { topping: Text, slices: Int }

spec fn are_counts_of(demands: [Demand], wants: [Want]) -> Bool {
  every demand in demands { demand.slices == covered_by(demand.topping, wants) }
}

spec fn toppings_of(demands: [Demand]) -> [Text] { demands.map(demand => demand.topping) }

pub spec fn can_be_served(menu: [Text], wants: [Want]) -> Bool {
  every want in wants {
    any topping in menu { want.toppings.has(topping) }
  }
}

pub spec fn has_each_once(wants: [Want]) -> Bool { wants.all_distinct(want => want.eater_id) }

spec fn Want.left_after(self, served: [Half]) -> Int {
  Int(@slices) - served.sum(half => half.slices_for(@eater_id))
}

// How many of the slices that are still wanted after `served` could have this topping.
spec fn still_covered_by(topping: Str, wants: [Want], served: [Half]) -> Int {
  wants.sum(want => if want.toppings.has(topping) { want.left_after(served) } else { 0 })
}

// Its topping covers the most slices that are still wanted. Someone eats from it, and it has no
// spare slice while anyone who'd eat that is waiting.
spec fn Half.is_best_after(
  self,
  served: [Half],
  menu: [Text],
  half_size: Int,
  wants: [Want],
) -> Bool {
  covered = still_covered_by(@topping, wants, served)
  menu.has(@topping)
    and every other in menu { still_covered_by(other, wants, served) <= covered }
    and @eater_ids.size > 0
    and @eater_ids.size == min(covered, half_size)
}

// The brief's rule, for halves that are in the order that they were chosen.
pub spec fn are_each_best(halves: [Half], menu: [Text], half_size: Int, wants: [Want]) -> Bool {
  every i, half in halves { half.is_best_after(halves[..i], menu, half_size, wants) }
}

// Somebody has ticked nothing that's on the menu.
pub data NothingToEat {}

// Returns the halves in the order that they were chosen. Each serves the earliest `wants` first.
pub fn build(menu: [Text], half_size: u8, wants: [Want]) -> List<Half> {
  require half_size > 0
  claim if can_be_served(menu, wants) { succeeds }
  claim if succeeds {
    every id: Text {
      result.sum(half => half.slices_for(id)) == slices_wanted(wants, id)
    }
  }

  claim if succeeds {
    every half in result {
      half.suits(wants, half_size) and menu.has(half.topping) and not half.eater_ids.is_empty()
    }
  }

  claim if succeeds and has_each_once(wants) { are_each_best(result, menu, half_size, wants) }
  claim terminates

  var waiting = wants.list(), demands = count_demands(menu, wants), halves = List<Half>()
  while waiting.any(want => want.slices > 0) {
    invariant every id: Text {
      halves.sum(half => half.slices_for(id)) + slices_wanted(waiting, id)
        == slices_wanted(wants, id)
    }

    invariant toppings_of(demands) == menu and are_counts_of(demands, waiting)
    invariant are_same_people(waiting, wants)
    invariant if has_each_once(wants) {
      every i in 0..wants.size { waiting[i].slices == wants[i].left_after(halves) }
    }

    invariant if has_each_once(wants) { are_each_best(halves, menu, half_size, wants) }
    decreases waiting.sum(want => Int(want.slices))

    prove if has_each_once(wants) {
      every other in menu {
        still_covered_by(other, wants, halves) == covered_by(other, waiting)
      }
    }

    topping = most_wanted(demands) else fail NothingToEat {}
    halves.push(serve(edit waiting, edit demands, topping, half_size))
  }

  halves
}

fn count_demands(menu: [Text], wants: [Want]) -> List<Demand> {
  claim toppings_of(result) == menu and are_counts_of(result, wants)

  menu.map(topping => Demand {
    topping,
    slices: wants.sum(want => if want.would_take(topping) { Int(want.slices) } else { 0 }),
  })
}

// Returns none if nobody who is waiting would eat anything on the menu.
fn most_wanted(demands: [Demand]) -> Text? {
  claim if result is some(chosen) {
    any demand in demands {
      demand.topping == chosen
        and demand.slices > 0
        and every other in demands { other.slices <= demand.slices }
    }
  } else {
    every other in demands { other.slices <= 0 }
  }

  var best: Text? = none, most = 0
  for at, demand in demands {
    invariant every other in demands[..at] { other.slices <= most }
    invariant if best is some(topping) {
      most > 0 and any it in demands { it.topping == topping and it.slices == most }
    } else {
      most == 0
    }

    if demand.slices > most { (best, most) = (some(demand.topping), demand.slices) }
  }

  best
}

// Hands out one half, and takes its slices off what's still wanted.
fn serve(
  edit waiting: List<Want>,
  edit demands: List<Demand>,
  topping: Str,
  half_size: u8,
) -> Half {
  proved require are_counts_of(demands, waiting)
  claim are_counts_of(demands, waiting) and toppings_of(demands) == toppings_of(old demands)
  claim result.suits(old waiting, half_size) and are_same_people(waiting, old waiting)
  claim every id: Text {
    result.slices_for(id) + slices_wanted(waiting, id) == slices_wanted(old waiting, id)
  }

  claim result.topping == topping
  claim result.eater_ids.size == min(covered_by(topping, old waiting), half_size)
  claim if has_each_once(old waiting) {
    every i, want in old waiting {
      waiting[i].slices == want.slices - result.slices_for(want.eater_id)
    }
  }

  claim waiting.sum(want => Int(want.slices)) + result.eater_ids.size
    == (old waiting).sum(want => Int(want.slices))

  var half = Half { topping }
  while half.eater_ids.size < half_size {
    invariant half.eater_ids.size + covered_by(topping, waiting) == covered_by(topping, old waiting)
    invariant are_counts_of(demands, waiting) and toppings_of(demands) == toppings_of(old demands)

    next = waiting.find_where(want => want.would_take(topping)) else break
    waiting[next].slices -= 1
    take_slice_off(edit demands, waiting[next].toppings)
    half.eater_ids.push(waiting[next].eater_id)
  }

  half
}

fn take_slice_off(edit demands: List<Demand>, ticks: [Text]) {
  claim toppings_of(demands) == toppings_of(old demands)
  claim every i, was in old demands {
    demands[i].slices == was.slices - (if ticks.has(was.topping) { 1 } else { 0 })
  }

  for edit demand in demands {
    if ticks.has(demand.topping) { demand.slices -= 1 }
  }
}

spec fn are_same_people(a: [Want], b: [Want]) -> Bool {
  a.size == b.size and every i in 0..a.size {
    a[i].eater_id == b[i].eater_id and a[i].toppings == b[i].toppings
  }
}
