// What members read about one order.
import server/backend { User }
import ../share/boxes { PizzaBox, Side, Slice }
import ../share/menu { Choice, Menu }
import ./access { Eater, Viewer }
import ./account
import ./halves { Half }
import ./pizzas { Pizza }
import ./records { Details, Order }
import ./state { State }

// What an organizer agrees to by closing an order.
pub data Summary { order_id: Text, pizzas: List<Text>, people: Int, slices: Int, spare: Int }

pub data Closed { by: Text, at: Moment }

pub data OrderPage {
  key id: Text,
  details: Details,
  organizer: Text,
  closed: Closed?,
  summary: Summary,
  eaters: List<Eater>,
  boxes: List<PizzaBox>,
  usual: Choice?,
  may_organize: Bool,
}

export query one(user: User, db: State, id: Text) -> OrderPage { page(db, access.viewer(user), id) }

pub fn page(db: State, viewer: Viewer, id: Str) -> OrderPage {
  Order { organizer_id, details } = access.order(db, viewer, id)
  closing = access.closing(db, viewer, id)
  eaters = access.eaters(db, viewer, id)
  packed = boxed(access.pizzas_of(db, viewer, id), details.menu, eaters)
  OrderPage {
    id,
    details,
    organizer: account.name_of(db, organizer_id),
    closed: closing.map(it => Closed { by: account.name_of(db, it.organizer_id), at: it.at }),
    summary: summarize(id, packed, eaters),
    eaters,
    boxes: packed,
    usual: usual_choice(db, viewer, details.menu),
    may_organize: viewer.is_organizer and closing is none,
  }
}

pub fn summarize(order_id: Str, packed: [PizzaBox], eaters: [Eater]) -> Summary {
  Summary {
    order_id,
    pizzas: packed.map(box => box.name()),
    people: eaters.size,
    slices: eaters.sum(eater => eater.slices),
    spare: packed.sum(box => box.spare()),
  }
}

// The viewer's answer to the newest order that they've answered, as far as this menu has it.
fn usual_choice(db: State, viewer: Viewer, menu: Menu) -> Choice? {
  for (id, _) in access.orders(db, viewer, limit: 20) {
    if access.eater(db, viewer, id, viewer.id)?.choice is some(last) {
      return last.limited_to(menu)
    }
  }

  none
}

// The side has the half's topping and its eaters, and shows every other slice as spare.
spec fn shows_half(side: Side, half: Half, menu: Menu) -> Bool {
  side.topping == half.topping
    and side.taken.map(slice => slice.eater_id) == half.eater_ids
    and side.taken.size + side.spare == menu.slices_per_pizza / 2
}

// There's a box for each pizza, numbered from 1.
spec fn show_pizzas(packed: [PizzaBox], planned: [Pizza], menu: Menu) -> Bool {
  packed.size == planned.size and every i, box in packed {
    box.number == i + 1
      and shows_half(box.left, planned[i].left, menu)
      and shows_half(box.right, planned[i].right, menu)
  }
}

spec fn names_its_eaters(side: Side, eaters: [Eater]) -> Bool {
  every slice in side.taken {
    any eater in eaters {
      eater.id == slice.eater_id and eater.name == slice.name and eater.is_mine == slice.is_mine
    }
  }
}

pub fn boxed(planned: [Pizza], menu: Menu, eaters: [Eater]) -> List<PizzaBox> {
  claim show_pizzas(result, planned, menu)
  claim every id: Text {
    result.sum(box => box.slices_for(id)) == planned.sum(pizza => pizza.slices_for(id))
  }

  claim every box in result {
    names_its_eaters(box.left, eaters) and names_its_eaters(box.right, eaters)
  }

  labels =
    Map.of(eaters, it => (it.id, Slice { eater_id: it.id, name: it.name, is_mine: it.is_mine }))
  List.filled_by(planned.size, i => PizzaBox {
    number: i + 1,
    left: labeled(planned[i].left, menu, labels),
    right: labeled(planned[i].right, menu, labels),
  })
}

fn labeled(half: Half, menu: Menu, labels: Map<Text, Slice>) -> Side {
  proved require every id, label in labels { label.eater_id == id }
  claim shows_half(result, half, menu)
  claim every id: Text { result.slices_for(id) == half.slices_for(id) }
  claim every slice in result.taken { labels.get(slice.eater_id) == slice }

  taken = half.eater_ids.map(id => labels.get(id) else panic("every eater has an answer"))
  Side { topping: half.topping, spare: menu.slices_per_pizza / 2 - taken.size, taken }
}
