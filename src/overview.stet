// The list of the club's orders.
import time
import server/backend { User }
import ../share/boxes { PizzaBox }
import ./access { Viewer }
import ./orders { Summary }
import ./state { State }

pub data OrderCard {
  key id: Text,
  title: Text,
  date: time.Date,
  summary: Summary,
  first_boxes: List<PizzaBox>,
  my_slices: Int?,
}

// `older` is what to pass as `before` for the next page of closed orders, if there is one.
pub data Overview { open: List<OrderCard>, closed: List<OrderCard>, older: Text? }

const page_size = 6
const boxes_on_a_card = 4

// Gives every open order, soonest first, and a page of the closed ones, newest first.
export query list(user: User, db: State, before: Text?) -> Overview {
  viewer = access.viewer(user)
  open = access.open_order_ids(db, viewer).map(id => card(db, viewer, id))
  closed = access.closed_order_ids(db, viewer, before else "", page_size)
  Overview {
    open: open.sorted_by(order => order.date),
    closed: closed.items.map(id => card(db, viewer, id)),
    older: closed.next,
  }
}

fn card(db: State, viewer: Viewer, id: Str) -> OrderCard {
  order = orders.page(db, viewer, id)
  OrderCard {
    id,
    title: order.details.title,
    date: order.details.date,
    summary: order.summary,
    first_boxes: order.boxes[..min(order.boxes.size, boxes_on_a_card)],
    my_slices: order.eaters.first_where(eater => eater.id == viewer.id)?.slices,
  }
}
