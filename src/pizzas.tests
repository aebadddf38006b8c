import ./halves { wanting }

// Describes each box of eight slices, as in "Ham aabb / Olive c".
fn planned(wants: [Want]) -> List<Text> {
  menu = Menu { toppings: ["Cheese", "Ham", "Olive"] }
  plan(menu, wants).map(pizza => "{described(pizza.left)} / {described(pizza.right)}")
}

fn described(half: Half) -> Text { "{half.topping} {half.eater_ids.join("")}" }

test "two different halves share a box" {
  expect planned([wanting("a", 4, ["Ham"]), wanting("b", 1, ["Olive"])]) == ["Ham aaaa / Olive b"]
}

test "a lone half becomes a whole pizza" {
  expect planned([wanting("a", 3, ["Olive"])]) == ["Olive aaa / Olive "]
}

test "matching halves share a box, even if another was chosen between them" {
  wants = [wanting("a", 5, ["Ham"]), wanting("b", 3, ["Olive"]), wanting("c", 2, ["Cheese"])]
  expect planned(wants) == ["Ham aaaa / Ham a", "Olive bbb / Cheese cc"]
}

test "a picky eater is served first, which saves a pizza here" {
  wants = [
    wanting("a", 2, ["Ham", "Olive"]),
    wanting("b", 4, ["Ham", "Tuna", "Corn"]),  // Only Ham is on the menu.
    wanting("c", 2, ["Olive"]),
  ]
  expect planned(wants) == ["Ham bbbb / Olive ccaa"]
}

test "no topping is on two half-and-half pizzas" (choices: List<u8>) {
  boxes = pack(choices.map(choice => Half { topping: "{choice % 5}" }))
  mixed = boxes.filter(pizza => pizza.left.topping != pizza.right.topping)
  toppings = mixed.map(pizza => pizza.left.topping) + mixed.map(pizza => pizza.right.topping)
  expect Set.of(toppings).size == toppings.size
}

// ## Against a plain version
// The proofs allow either side of a tie, any order of serving, and any pairing of halves. This
// holds those to NOTES.md, and shares no code with the planner.

type Kind = cheese | ham | olive | corn | tuna
type Few = Int where 1 <= it <= 12
type People = List<(Few, List<Kind>)> where it.size <= 12

const on_offer: List<Text> = ["olive", "cheese", "ham", "corn"]

// Deals from a pile that has a card for each slice that's wanted, with the pickiest people's on
// top.
fn plain_halves(wants: [Want], half_size: Int) -> List<Half> {
  var pile = List<Want>(), dealt = List<Half>()
  for choices in 1..=on_offer.size {
    for want in wants {
      if on_offer.count(it => want.toppings.has(it)) == choices { pile.grow_by(want.slices, want) }
    }
  }

  while not pile.is_empty() {
    ranked = on_offer.sorted_by(it => -pile.count(card => card.toppings.has(it)))
    var half = Half { topping: ranked[0] }
    for _ in 0..half_size {
      at = pile.find_where(card => card.toppings.has(half.topping)) else break
      half.eater_ids.push(pile.remove(at).eater_id)
    }

    dealt.push(half)
  }

  dealt
}

fn plain_pizzas(dealt: [Half]) -> List<Pizza> {
  var paired = List<Half>(), odd = List<Half>()
  for at, half in dealt {
    is_last = dealt[at + 1..].all(it => it.topping != half.topping)
    is_odd = dealt.count(it => it.topping == half.topping) % 2 == 1
    if is_last and is_odd { odd.push(half) } else { paired.push(half) }
  }

  if odd.size % 2 == 1 { odd.push(Half { topping: odd[odd.size - 1].topping }) }
  row = paired.sorted_by(half => half.topping) + odd
  List.filled_by(row.size / 2, i => Pizza { left: row[2 * i], right: row[2 * i + 1] })
}

test "the plan is the plain version's" (half_size: Few, people: People) {
  var wants = List<Want>()
  for i, (slices, kinds) in people {
    // Tuna is off the menu, so someone who has ticked nothing else gets cheese too.
    ticks = if kinds.all(kind => kind is :tuna) { kinds + [:cheese] } else { kinds }
    wants.push(wanting("{i}", u8(slices), ticks.map(kind => Text(kind.name))))
  }

  menu = Menu { toppings: ["olive", "cheese", "ham", "corn"], slices_per_pizza: 2 * half_size }
  expect plan(menu, wants) == plain_pizzas(plain_halves(wants, half_size))
}
