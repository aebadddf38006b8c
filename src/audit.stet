// A second opinion on the pizzas that are about to be saved. It shares no code with the planner,
// and goes by the saved answers, so it also notices if the planner was given the wrong ones.
import ../share/menu { Choice, Menu, Topping }
import ./pizzas { Pizza }

// `choices` is by eater id.
pub fn serves_everyone(pizzas: [Pizza], menu: Menu, choices: Map<Text, Choice>) -> Bool {
  var served = Map<Text, Int>()
  for half in pizzas.map(pizza => pizza.left) + pizzas.map(pizza => pizza.right) {
    topping = Topping.of(half.topping) else return false
    if not menu.toppings.has(topping) { return false }
    if half.eater_ids.size * 2 > menu.slices_per_pizza { return false }
    for id in half.eater_ids {
      if choices.get(id)?.toppings.has(topping) != true { return false }
      served.get_or_insert(id, 0) += 1
    }
  }

  choices.all((id, choice) => served.get(id) == choice.slices)
}
