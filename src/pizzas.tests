import ./halves { wanting }

// Describes each box of eight slices, as in "Ham aabb / Olive c".
fn planned(wants: [Want]) -> List<Text> {
  menu = Menu { toppings: ["Cheese", "Ham", "Olive"] }
  plan(menu, wants).map(pizza => "{described(pizza.left)} / {described(pizza.right)}")
}

fn described(half: Half) -> Text { "{half.topping} {half.eater_ids.join("")}" }

test "two different halves share a box" {
  expect planned([wanting("a", 4, ["Ham"]), wanting("b", 1, ["Olive"])]) == ["Ham aaaa / Olive b"]
}

test "a lone half becomes a whole pizza" {
  expect planned([wanting("a", 3, ["Olive"])]) == ["Olive aaa / Olive "]
}

test "matching halves share a box, even if another was chosen between them" {
  wants = [wanting("a", 5, ["Ham"]), wanting("b", 3, ["Olive"]), wanting("c", 2, ["Cheese"])]
  expect planned(wants) == ["Ham aaaa / Ham a", "Olive bbb / Cheese cc"]
}

test "a picky eater is served first, which saves a pizza here" {
  wants = [
    wanting("a", 2, ["Ham", "Olive"]),
    wanting("b", 4, ["Ham", "Tuna", "Corn"]),  // Only Ham is on the menu.
    wanting("c", 2, ["Olive"]),
  ]
  expect planned(wants) == ["Ham bbbb / Olive ccaa"]
}

test "no topping is on two half-and-half pizzas" (choices: List<u8>) {
  boxes = pack(choices.map(choice => Half { topping: "{choice % 5}" }))
  mixed = boxes.filter(pizza => pizza.left.topping != pizza.right.topping)
  toppings = mixed.map(pizza => pizza.left.topping) + mixed.map(pizza => pizza.right.topping)
  expect Set.of(toppings).size == toppings.size
}
