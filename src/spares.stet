// The spare slices that latecomers take from a closed order. They're kept apart from its pizzas,
// which never change, and are only put on them to be shown.
import ./halves { Half }
import ./pizzas { Pizza, WhichHalf }

// One slice that a latecomer holds. Boxes are numbered from 1.
pub data LateSlice { member_id: Text, box_number: Int, half: WhichHalf }

// This is none if there's no such box.
pub fn LateSlice.topping(self, pizzas: [Pizza]) -> Text? {
  claim result == pizzas.get(@box_number - 1)
    .map(it => if @half is :left { it.left.topping } else { it.right.topping })

  if not 1 <= @box_number <= pizzas.size { return none }
  pizzas[@box_number - 1].half(@half).topping
}

pub fn held_by(member_id: Str, late: [LateSlice]) -> Int {
  late.count(slice => slice.member_id == member_id)
}

// Each latecomer's id, and how many slices they hold.
pub fn holders(late: [LateSlice]) -> List<(Text, Int)> {
  claim are_holders_of(result, late)

  var counts = Map<Text, Int>()
  for at, slice in late {
    invariant every id: Text { (counts.get(id) else 0) == held_by(id, late[..at]) }
    invariant every _, count in counts { count >= 1 }

    counts.get_or_insert(slice.member_id, 0) += 1
  }

  counts.map((id, count) => (id, count))
}

// How many slices of that half are someone's, whether they answered in time or came late.
pub fn taken_from(pizzas: [Pizza], late: [LateSlice], box_number: Int, half: WhichHalf) -> Int {
  pizzas[box_number - 1].half(half).eater_ids.size
    + late.count(slice => slice.box_number == box_number and slice.half == half)
}

// The slice is from a box that exists, and its half has no more eaters than slices.
pub fn LateSlice.fits(self, pizzas: [Pizza], late: [LateSlice], half_size: Int) -> Bool {
  1 <= @box_number <= pizzas.size and taken_from(pizzas, late, @box_number, @half) <= half_size
}

// A half of that box which has that topping and a slice to spare.
pub fn find_spare(
  pizzas: [Pizza],
  late: [LateSlice],
  half_size: Int,
  box_number: Int,
  topping: Str,
) -> WhichHalf? {
  claim if result is some(half) {
    has_spare(pizzas, late, half_size, box_number, topping, half)
  } else {
    every half: WhichHalf {
      not has_spare(pizzas, late, half_size, box_number, topping, half)
    }
  }

  if not 1 <= box_number <= pizzas.size { return none }
  [WhichHalf.left, WhichHalf.right].first_where(half => {
    pizzas[box_number - 1].half(half).topping == topping
      and taken_from(pizzas, late, box_number, half) < half_size
  })
}

// On each half, the latecomers come after those who answered in time.
pub fn hand_out(take pizzas: List<Pizza>, late: [LateSlice]) -> List<Pizza> {
  require late.all(slice => 1 <= slice.box_number <= pizzas.size)
  claim never panics
  claim are_handed_out(result, old pizzas, late)
  claim every id: Text {
    result.sum(pizza => pizza.slices_for(id))
      == (old pizzas).sum(pizza => pizza.slices_for(id)) + held_by(id, late)
  }

  for at, slice in late {
    invariant are_handed_out(pizzas, old pizzas, late[..at])
    invariant every id: Text {
      pizzas.sum(pizza => pizza.slices_for(id))
        == (old pizzas).sum(pizza => pizza.slices_for(id)) + held_by(id, late[..at])
    }

    edit pizza = pizzas[slice.box_number - 1]
    match slice.half {
      :left => pizza.left.eater_ids.push(slice.member_id)
      :right => pizza.right.eater_ids.push(slice.member_id)
    }
  }

  pizzas
}

// ## What the claims mean

// Everyone who holds a slice is listed once, with how many, and nobody else is.
pub spec fn are_holders_of(listed: [(Text, Int)], late: [LateSlice]) -> Bool {
  listed.all_distinct(holder => holder.0)
    and every holder in listed {
      holder.1 >= 1 and holder.1 == late.count(slice => slice.member_id == holder.0)
    }
    and every slice in late {
      any holder in listed { holder.0 == slice.member_id }
    }
}

pub spec fn has_spare(
  pizzas: [Pizza],
  late: [LateSlice],
  half_size: Int,
  box_number: Int,
  topping: Str,
  half: WhichHalf,
) -> Bool {
  if not 1 <= box_number <= pizzas.size { return false }
  ordered = if half is :left { pizzas[box_number - 1].left } else { pizzas[box_number - 1].right }
  ordered.topping == topping
    and ordered.eater_ids.size + takers(late, box_number, half).size < half_size
}

// Each half keeps its box, its topping and its eaters, and gains just those who took from it.
pub spec fn are_handed_out(served: [Pizza], ordered: [Pizza], late: [LateSlice]) -> Bool {
  served.size == ordered.size and every i, pizza in ordered {
    has_gained(served[i].left, pizza.left, takers(late, i + 1, :left))
      and has_gained(served[i].right, pizza.right, takers(late, i + 1, :right))
  }
}

pub spec fn has_gained(served: Half, ordered: Half, member_ids: [Text]) -> Bool {
  served.topping == ordered.topping and served.eater_ids == ordered.eater_ids + member_ids
}

pub spec fn takers(late: [LateSlice], box_number: Int, half: WhichHalf) -> [Text] {
  late
    .filter(slice => slice.box_number == box_number and slice.half == half)
    .map(slice => slice.member_id)
}
