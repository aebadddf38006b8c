// Turns what everyone wants into boxes of whole and half-and-half pizzas.
import ../share/menu { Menu }
import ./halves { Half, Want, are_each_best, has_each_once, can_be_served, slices_wanted }

pub data Pizza { left: Half, right: Half }

pub type WhichHalf = left | right

pub fn Pizza.half(self, which: WhichHalf) -> edit Half {
  if which is :left { @left } else { @right }
}

pub fn Pizza.slices_for(self, eater_id: Str) -> Int {
  @left.slices_for(eater_id) + @right.slices_for(eater_id)
}

pub spec fn Pizza.is_on(self, menu: [Text]) -> Bool {
  menu.has(@left.topping) and menu.has(@right.topping)
}

// The pizzas hold each of those halves once, in as few boxes as they fit. Any other half is spare.
spec fn are_packed_from(pizzas: [Pizza], built: [Half]) -> Bool {
  pizzas.size == (built.size + 1) / 2 and every half: Half {
    if not half.eater_ids.is_empty() {
      pizzas.sum(pizza => pizza.count_of(half)) == built.count(it => it == half)
    }
  }
}

spec fn Pizza.count_of(self, half: Half) -> Int {
  (if @left == half { 1 } else { 0 }) + (if @right == half { 1 } else { 0 })
}

// Their halves can be put in an order in which each is the best for the slices still wanted.
pub spec fn follow_the_rule(pizzas: [Pizza], menu: Menu, wants: [Want]) -> Bool {
  any built: List<Half> {
    are_each_best(built, menu.toppings, menu.slices_per_pizza / 2, wants)
      and are_packed_from(pizzas, built)
  }
}

pub fn plan(menu: Menu, wants: [Want]) -> List<Pizza> {
  spec half_size = menu.slices_per_pizza / 2
  claim if can_be_served(menu.toppings, wants) { succeeds }

  // Everyone gets exactly as many slices as they asked for, and nobody else gets any.
  claim if succeeds {
    every id: Text {
      result.sum(pizza => pizza.slices_for(id)) == slices_wanted(wants, id)
    }
  }

  // Each of those slices exists, and has a topping that its eater ticked.
  claim if succeeds {
    every pizza in result {
      pizza.left.suits(wants, half_size) and pizza.right.suits(wants, half_size)
    }
  }

  claim if succeeds and has_each_once(wants) { follow_the_rule(result, menu, wants) }

  // The club never pays for a pizza that nobody eats from, or asks for one that isn't on the menu.
  claim if succeeds {
    every pizza in result {
      not pizza.left.eater_ids.is_empty() and pizza.is_on(menu.toppings)
    }
  }

  // People with fewer choices go first, since the others can still be fed from a later half.
  pickiest_first = wants.sorted_by(want => menu.toppings.count(name => want.toppings.has(name)))
  pack(halves.build(menu.toppings, u8(menu.slices_per_pizza / 2), pickiest_first))
}

// Pairs matching halves into whole pizzas first, and then pairs whatever is left.
fn pack(built: [Half]) -> List<Pizza> {
  claim every id: Text {
    result.sum(pizza => pizza.slices_for(id)) == built.sum(half => half.slices_for(id))
  }

  claim every pizza in result { pizza.is_made_from(built) }
  claim are_packed_from(result, built)

  var wholes = List<Pizza>(), singles = List<Half>()
  for at, half in built {
    invariant 2 * wholes.size + singles.size == at
    invariant every id: Text {
      wholes.sum(pizza => pizza.slices_for(id)) + singles.sum(it => it.slices_for(id))
        == built[..at].sum(it => it.slices_for(id))
    }

    invariant every one: Half {
      wholes.sum(pizza => pizza.count_of(one)) + singles.count(it => it == one)
        == built[..at].count(it => it == one)
    }

    invariant every single in singles { built.has(single) }
    invariant every pizza in wholes { pizza.is_made_from(built) }

    if singles.find_where(single => single.topping == half.topping) is some(twin) {
      wholes.push(Pizza { left: singles.remove(twin), right: half })
    } else {
      singles.push(half)
    }
  }

  wholes.sorted_by(pizza => pizza.left.topping) + pair_up(singles)
}

// A pizzeria doesn't sell half a pizza, so a last, lone half gets a spare one of the same topping.
fn pair_up(singles: [Half]) -> List<Pizza> {
  claim every id: Text {
    result.sum(pizza => pizza.slices_for(id)) == singles.sum(half => half.slices_for(id))
  }

  claim every pizza in result { pizza.is_made_from(singles) }
  claim are_packed_from(result, singles)

  var pairs = List<Pizza>()
  for at in 0..singles.size by 2 {
    invariant every id: Text {
      pairs.sum(pizza => pizza.slices_for(id))
        == singles[..min(at, singles.size)].sum(half => half.slices_for(id))
    }

    right = singles.get(at + 1) else Half { topping: singles[at].topping }
    pairs.push(Pizza { left: singles[at], right })
  }

  pairs
}

// Each side is one of those halves, or else is all spare.
spec fn Pizza.is_made_from(self, built: [Half]) -> Bool {
  built.has(@left) and (built.has(@right) or @right == Half { topping: @left.topping })
}
