// The spare slices that latecomers take from a closed order. They're kept apart from its pizzas,
// which never change, and are only put on them to be shown.
import ./pizzas { Pizza, WhichHalf }

// One slice that a latecomer holds. Boxes are numbered from 1.
pub data LateSlice { member_id: Text, box_number: Int, half: WhichHalf }

// This is none if there's no such box.
pub fn LateSlice.topping(self, pizzas: [Pizza]) -> Text? {
  if not 1 <= @box_number <= pizzas.size { return none }
  pizzas[@box_number - 1].half(@half).topping
}

pub fn held_by(member_id: Str, late: [LateSlice]) -> Int {
  late.count(slice => slice.member_id == member_id)
}

// Each latecomer's id, and how many slices they hold.
pub fn holders(late: [LateSlice]) -> List<(Text, Int)> {
  var counts = Map<Text, Int>()
  for slice in late { counts.get_or_insert(slice.member_id, 0) += 1 }

  counts.map((id, count) => (id, count))
}

// How many slices of that half are someone's, whether they answered in time or came late.
pub fn taken_from(pizzas: [Pizza], late: [LateSlice], box_number: Int, half: WhichHalf) -> Int {
  pizzas[box_number - 1].half(half).eater_ids.size
    + late.count(slice => slice.box_number == box_number and slice.half == half)
}

// The slice is from a box that exists, and its half isn't shared out further than it goes.
pub fn LateSlice.fits(self, pizzas: [Pizza], late: [LateSlice], half_size: Int) -> Bool {
  1 <= @box_number <= pizzas.size and taken_from(pizzas, late, @box_number, @half) <= half_size
}

// A half of that box which has that topping and a slice to spare.
pub fn find_spare(
  pizzas: [Pizza],
  late: [LateSlice],
  half_size: Int,
  box_number: Int,
  topping: Str,
) -> WhichHalf? {
  if not 1 <= box_number <= pizzas.size { return none }
  for half in [WhichHalf.left, WhichHalf.right] {
    is_spare = taken_from(pizzas, late, box_number, half) < half_size
    if is_spare and pizzas[box_number - 1].half(half).topping == topping { return half }
  }

  none
}

// On each half, the latecomers come after those who answered in time.
pub fn hand_out(take pizzas: List<Pizza>, late: [LateSlice]) -> List<Pizza> {
  for slice in late {
    edit pizza = pizzas[slice.box_number - 1]
    match slice.half {
      :left => pizza.left.eater_ids.push(slice.member_id)
      :right => pizza.right.eater_ids.push(slice.member_id)
    }
  }

  pizzas
}
