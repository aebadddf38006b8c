const test_menu: List<Text> = ["Cheese", "Ham", "Olive", "Corn"]

// Describes each half of an eight-slice pizza, as in "Ham: a a b".
fn built(wants: [Want]) -> List<Text> {
  build(test_menu, 4, wants).map(half => "{half.topping}: {half.eater_ids.join(" ")}")
}

pub fn wanting(eater_id: Str, slices: u8, toppings: List<Text>) -> Want {
  Want { eater_id, slices, toppings }
}

test "nobody needs no pizza" { expect built([]).is_empty() }

test "a topping is chosen by slices, and not by heads" {
  wants = [wanting("a", 1, ["Cheese"]), wanting("b", 1, ["Cheese"]), wanting("c", 3, ["Olive"])]
  expect built(wants) == ["Olive: c c c", "Cheese: a b"]
}

test "slices that have been served no longer count" {
  wants = [wanting("a", 5, ["Ham"]), wanting("b", 3, ["Olive"])]
  expect built(wants) == ["Ham: a a a a", "Olive: b b b", "Ham: a"]
}

test "a tie goes to the topping that's first on the menu" {
  expect built([wanting("a", 2, ["Corn", "Ham"])]) == ["Ham: a a"]
}

test "nobody is given a topping that isn't on the menu, or quietly left out" {
  expect built([wanting("a", 1, ["Tuna", "Corn"])]) == ["Corn: a"]
  expect built([wanting("a", 1, ["Ham"]), wanting("b", 1, ["Tuna"])]) fails NothingToEat {}
}

type Few = Int where 1 <= it <= 12
type Ticks = Int where 1 <= it <= 15  // a bit for each of the menu's toppings

// This replays the halves against a pile that has a card for each slice that's wanted.
test "each half has the most wanted topping, and is filled if it can be" (
  half_size: Few,
  people: List<(Few, Ticks)>,
) {
  var wants = List<Want>(), pile = List<Want>()
  for i, (slices, ticks) in people {
    var toppings = List<Text>()
    for bit, topping in test_menu {
      if (ticks >> bit) % 2 == 1 { toppings.push(topping) }
    }

    wants.push(wanting("{i}", u8(slices), toppings))
    pile.grow_by(slices, wanting("{i}", 1, toppings))
  }

  for half in build(test_menu, u8(half_size), wants) {
    counts = test_menu.map(topping => pile.count(card => card.toppings.has(topping)))
    most = counts.max() else 0
    expect most > 0 and counts.find(most) == test_menu.find(half.topping)
    expect half.eater_ids.size == min(most, half_size)
    for id in half.eater_ids {
      at = pile.find_where(card => card.eater_id == id and card.toppings.has(half.topping))
      _ = pile.remove(at else panic("{id} didn't want that slice"))
    }
  }

  expect pile.is_empty()
}
