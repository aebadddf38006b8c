import ./halves { Half }

// A half has two slices. Box 1 is a whole ham with one spare on each half, and box 2 has one olive.
fn two_boxes() -> List<Pizza> {
  ham = Half { topping: "Ham", eater_ids: ["ann"] }
  cheese = Half { topping: "Cheese", eater_ids: ["bo", "bo"] }
  olive = Half { topping: "Olive", eater_ids: ["cy"] }
  [Pizza { left: ham, right: ham }, Pizza { left: cheese, right: olive }]
}

fn late(member_id: Str, box_number: Int, half: WhichHalf) -> LateSlice {
  LateSlice { member_id, box_number, half }
}

test "a whole pizza's spare slices are on both of its halves" {
  taken = [late("dee", 1, :left), late("eve", 1, :right)]
  expect [0, 1, 2].map(count => find_spare(two_boxes(), taken[..count], 2, 1, "Ham"))
    == [some(WhichHalf.left), some(WhichHalf.right), none]
}

test "a slice is only found with its own box and topping" {
  expect find_spare(two_boxes(), [late("dee", 1, :right)], 2, 2, "Olive") == WhichHalf.right
  (box_number, topping) =
    each((1, "Olive"), (2, "Cheese"), (each(Int.min_value(), -1, 0, 2, 3, Int.max_value()), "Ham"))
  expect find_spare(two_boxes(), [], 2, box_number, topping) is none
}

test "late slices are counted by member, and go after those that were ordered" {
  taken = [late("eve", 2, :right), late("dee", 1, :left), late("eve", 1, :right)]
  expect holders(taken) == [("eve", 2), ("dee", 1)] and held_by("eve", taken) == 2
  expect taken.map(slice => slice.topping(two_boxes()) else "") == ["Olive", "Ham", "Ham"]
  expect hand_out(two_boxes(), taken).map(pizza => (pizza.left.eater_ids, pizza.right.eater_ids))
    == [(["ann", "dee"], ["ann", "eve"]), (["bo", "bo"], ["cy", "eve"])]
}
