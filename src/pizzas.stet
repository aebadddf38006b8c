// Turns what everyone wants into boxes of whole and half-and-half pizzas.
import ../share/menu { Menu }
import ./halves { Half, Want, can_be_served, slices_wanted }

pub data Pizza { left: Half, right: Half }

pub fn Pizza.slices_for(self, eater_id: Str) -> Int {
  @left.slices_for(eater_id) + @right.slices_for(eater_id)
}

pub fn plan(menu: Menu, wants: [Want]) -> List<Pizza> {
  spec half_size = menu.slices_per_pizza / 2
  claim if can_be_served(menu.toppings, wants) { succeeds }

  // Everyone gets exactly as many slices as they asked for, and nobody else gets any.
  claim if succeeds {
    every id: Text {
      result.sum(pizza => pizza.slices_for(id)) == slices_wanted(wants, id)
    }
  }

  // Each of those slices exists, and has a topping that its eater ticked.
  claim if succeeds {
    every pizza in result {
      pizza.left.suits(wants, half_size) and pizza.right.suits(wants, half_size)
    }
  }

  // People with fewer choices go first, since the others can still be fed from a later half.
  pickiest_first = wants.sorted_by(want => menu.toppings.count(name => want.toppings.has(name)))
  pack(halves.build(menu.toppings, u8(menu.slices_per_pizza / 2), pickiest_first))
}

// Pairs matching halves into whole pizzas first, and then pairs whatever is left.
fn pack(built: [Half]) -> List<Pizza> {
  claim every id: Text {
    result.sum(pizza => pizza.slices_for(id)) == built.sum(half => half.slices_for(id))
  }

  claim every pizza in result { pizza.is_made_from(built) }
  claim result.size == (built.size + 1) / 2

  var wholes = List<Pizza>(), singles = List<Half>()
  for half in built {
    invariant every single in singles { built.has(single) }
    invariant every pizza in wholes { pizza.is_made_from(built) }

    if singles.find_where(single => single.topping == half.topping) is some(twin) {
      wholes.push(Pizza { left: singles.remove(twin), right: half })
    } else {
      singles.push(half)
    }
  }

  wholes.sorted_by(pizza => pizza.left.topping) + pair_up(singles)
}

// A pizzeria doesn't sell half a pizza, so a last, lone half gets a spare one of the same topping.
fn pair_up(singles: [Half]) -> List<Pizza> {
  claim every id: Text {
    result.sum(pizza => pizza.slices_for(id)) == singles.sum(half => half.slices_for(id))
  }

  claim every pizza in result { pizza.is_made_from(singles) }
  claim result.size == (singles.size + 1) / 2

  var pairs = List<Pizza>()
  for at in 0..singles.size by 2 {
    invariant every id: Text {
      pairs.sum(pizza => pizza.slices_for(id))
        == singles[..min(at, singles.size)].sum(half => half.slices_for(id))
    }

    right = singles.get(at + 1) else Half { topping: singles[at].topping }
    pairs.push(Pizza { left: singles[at], right })
  }

  pairs
}

// Each side is one of those halves, or else is all spare.
spec fn Pizza.is_made_from(self, built: [Half]) -> Bool {
  built.has(@left) and (built.has(@right) or @right.eater_ids.is_empty())
}
