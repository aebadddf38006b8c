// Builds an order half a pizza at a time, always with the topping that covers the most slices that
// are still wanted.

// The slices that someone still wants, and the toppings that they'd eat.
pub data Want { eater_id: Text, slices: u8, toppings: List<Text> }

fn Want.would_take(self, topping: Str) -> Bool { @slices > 0 and @toppings.has(topping) }

// `eater_ids` has an id for each slice that's taken. The half's other slices are spare.
pub data Half { topping: Text, eater_ids: List<Text> = [] }

pub fn Half.slices_for(self, eater_id: Str) -> Int { @eater_ids.count(id => id == eater_id) }

pub spec fn slices_wanted(wants: [Want], eater_id: Str) -> Int {
  wants.sum(want => if want.eater_id == eater_id { Int(want.slices) } else { 0 })
}

pub spec fn has_ticked(wants: [Want], eater_id: Str, topping: Str) -> Bool {
  any want in wants { want.eater_id == eater_id and want.toppings.has(topping) }
}

// No more slices are taken than the half has, and only by people who ticked its topping.
pub spec fn Half.suits(self, wants: [Want], half_size: Int) -> Bool {
  @eater_ids.size <= half_size and every id in @eater_ids { has_ticked(wants, id, @topping) }
}

// How many of the wanted slices could have this topping.
spec fn covered_by(topping: Str, wants: [Want]) -> Int {
  wants.sum(want => if want.toppings.has(topping) { Int(want.slices) } else { 0 })
}

pub spec fn can_be_served(menu: [Text], wants: [Want]) -> Bool {
  every want in wants {
    any topping in menu { want.toppings.has(topping) }
  }
}

// Somebody has ticked nothing that's on the menu.
pub data NothingToEat {}

// Returns the halves in the order that they were chosen. Each serves the earliest `wants` first.
pub fn build(menu: [Text], half_size: u8, wants: [Want]) -> List<Half> {
  require half_size > 0
  claim if can_be_served(menu, wants) { succeeds }
  claim if succeeds {
    every id: Text {
      result.sum(half => half.slices_for(id)) == slices_wanted(wants, id)
    }
  }

  claim if succeeds {
    every half in result { half.suits(wants, half_size) }
  }

  var waiting = wants.list(), halves = List<Half>()
  while waiting.any(want => want.slices > 0) {
    invariant every id: Text {
      halves.sum(half => half.slices_for(id)) + slices_wanted(waiting, id)
        == slices_wanted(wants, id)
    }

    invariant are_same_people(waiting, wants)

    topping = most_wanted(menu, waiting) else fail NothingToEat {}
    halves.push(serve(edit waiting, topping, half_size))
  }

  halves
}

// Returns none if nobody who is waiting would eat anything on the menu.
fn most_wanted(menu: [Text], waiting: [Want]) -> Text? {
  claim if result is some(chosen) {
    menu.has(chosen)
      and every other in menu { covered_by(other, waiting) <= covered_by(chosen, waiting) }
  } else {
    every other in menu { covered_by(other, waiting) <= 0 }
  }

  var best: Text? = none, most = 0
  for at, topping in menu {
    invariant every other in menu[..at] { covered_by(other, waiting) <= most }
    invariant if best is some(it) {
      menu.has(it) and most == covered_by(it, waiting)
    } else {
      most == 0
    }

    covered = waiting.sum(want => if want.would_take(topping) { Int(want.slices) } else { 0 })
    if covered > most { (best, most) = (some(topping), covered) }
  }

  best
}

// Hands out one half, and takes its slices off what's still wanted.
fn serve(edit waiting: List<Want>, topping: Str, half_size: u8) -> Half {
  claim result.suits(old waiting, half_size) and are_same_people(waiting, old waiting)
  claim every id: Text {
    result.slices_for(id) + slices_wanted(waiting, id) == slices_wanted(old waiting, id)
  }

  var half = Half { topping }
  while half.eater_ids.size < half_size {
    next = waiting.find_where(want => want.would_take(topping)) else break
    waiting[next].slices -= 1
    half.eater_ids.push(waiting[next].eater_id)
  }

  half
}

spec fn are_same_people(a: [Want], b: [Want]) -> Bool {
  a.size == b.size and every i in 0..a.size {
    a[i].eater_id == b[i].eater_id and a[i].toppings == b[i].toppings
  }
}
