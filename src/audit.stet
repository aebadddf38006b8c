// A second opinion on the pizzas that are about to be saved. It shares no code with the planner,
// and goes by the saved answers, so it also notices if the planner was given the wrong ones.
import ../share/menu { Choice, Menu, Topping }
import ./halves { Half }
import ./pizzas { Pizza }

spec fn is_fit(half: Half, menu: Menu, choices: Map<Text, Choice>) -> Bool {
  any topping in menu.toppings { topping == half.topping }
    and half.eater_ids.size <= menu.slices_per_pizza / 2
    and every id in half.eater_ids {
      choices.get(id) is some(choice) and any tick in choice.toppings { tick == half.topping }
    }
}

// `choices` is by eater id.
pub fn serves_everyone(pizzas: [Pizza], menu: Menu, choices: Map<Text, Choice>) -> Bool {
  spec counts_match = every id: Text {
    pizzas.sum(pizza => pizza.slices_for(id)) == (choices.get(id)?.slices else 0)
  }

  spec halves_fit = every pizza in pizzas {
    is_fit(pizza.left, menu, choices) and is_fit(pizza.right, menu, choices)
  }

  claim result == (counts_match and halves_fit)

  var served = Map<Text, Int>()
  sides = pizzas.map(pizza => pizza.left) + pizzas.map(pizza => pizza.right)
  for at, half in sides {
    invariant every earlier in sides[..at] { is_fit(earlier, menu, choices) }
    invariant every id: Text {
      (served.get(id) else 0) == sides[..at].sum(it => it.slices_for(id))
    }

    invariant every id, _ in served { choices.has(id) }

    topping = Topping.of(half.topping) else return false
    if not menu.toppings.has(topping) { return false }
    if half.eater_ids.size * 2 > menu.slices_per_pizza { return false }
    for done, id in half.eater_ids {
      invariant every other: Text {
        (served.get(other) else 0)
          == sides[..at].sum(it => it.slices_for(other))
            + half.eater_ids[..done].count(it => it == other)
      }

      invariant every other, _ in served { choices.has(other) }

      if choices.get(id)?.toppings.has(topping) != true { return false }
      served.get_or_insert(id, 0) += 1
    }
  }

  choices.all((id, choice) => served.get(id) == choice.slices)
}
