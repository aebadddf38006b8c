// What members read about the club's orders.
import server/backend { User }
import ../share/boxes { PizzaBox, Side, Slice }
import ../share/menu { Choice, Menu }
import ./access { Eater, Viewer }
import ./account
import ./halves { Half }
import ./pizzas { Pizza }
import ./records { Details }
import ./state { State }

pub data ListedOrder { key id: Text, details: Details }

export query list(user: User, db: State) -> List<ListedOrder> {
  viewer = access.viewer(user)
  access.orders(db, viewer, limit: 50)
    .map(((id, order)) => ListedOrder { id, details: order.details })
}

pub data OrderPage {
  id: Text,
  details: Details,
  organizer: Text,
  eaters: List<Eater>,
  boxes: List<PizzaBox>,
  usual: Choice?,
}

export query one(user: User, db: State, id: Text) -> OrderPage {
  viewer = access.viewer(user)
  order = access.order(db, viewer, id)
  eaters = access.eaters(db, viewer, id)
  OrderPage {
    id,
    details: order.details,
    organizer: account.name_of(db, order.organizer_id),
    eaters,
    boxes: boxed(access.pizzas_of(db, viewer, id), order.details.menu, eaters),
    usual: usual_choice(db, viewer, order.details.menu),
  }
}

// The viewer's answer to the newest order that they've answered, as far as this menu has it.
fn usual_choice(db: State, viewer: Viewer, menu: Menu) -> Choice? {
  for (id, _) in access.orders(db, viewer, limit: 20) {
    if access.eater(db, viewer, id, viewer.id)?.choice is some(last) {
      return last.limited_to(menu)
    }
  }

  none
}

fn boxed(planned: [Pizza], menu: Menu, eaters: [Eater]) -> List<PizzaBox> {
  labels =
    Map.of(eaters, it => (it.id, Slice { eater_id: it.id, name: it.name, is_mine: it.is_mine }))
  List.filled_by(planned.size, i => PizzaBox {
    number: i + 1,
    left: labeled(planned[i].left, menu, labels),
    right: labeled(planned[i].right, menu, labels),
  })
}

fn labeled(half: Half, menu: Menu, labels: Map<Text, Slice>) -> Side {
  taken = half.eater_ids.map(id => labels.get(id) else panic("every eater has an answer"))
  Side { topping: half.topping, spare: menu.slices_per_pizza / 2 - taken.size, taken }
}
