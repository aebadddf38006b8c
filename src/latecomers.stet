// How a member who missed an order takes its spare slices, and puts them back.
import calls
import server/backend { User }
import ../share/menu { max_slices }
import ./access { Viewer }
import ./answers { max_eaters }
import ./pizzas { Pizza }
import ./spares { LateSlice }
import ./state { State }

// This takes no `Seen`, since a tap still counts if the screen is behind on anything else.
export mutation take_slice(
  user: User,
  edit db: State,
  order_id: Text,
  box_number: Int,
  topping: Text,
) {
  viewer = access.viewer(user)
  half_size = access.order(db, viewer, order_id).details.menu.slices_per_pizza / 2
  pizzas = pizzas_for_latecomer(db, viewer, order_id)
  late = access.late_slices(db, viewer, order_id)
  half = spares.find_spare(pizzas, late, half_size, box_number, topping)
    else fail calls.invalid("That box has no spare slice of that topping left.")

  held = spares.held_by(viewer.id, late)
  if held >= max_slices {
    fail calls.invalid("One person can have up to {max_slices} slices.")
  }

  if held == 0 and db.answers.count_under(order_id) + spares.holders(late).size >= max_eaters {
    fail calls.invalid("An order can feed {max_eaters} people, and this one is full.")
  }

  db.late_slices.put(order_id, late + [LateSlice { member_id: viewer.id, box_number, half }])
}

export mutation put_back(
  user: User,
  edit db: State,
  order_id: Text,
  box_number: Int,
  topping: Text,
) {
  viewer = access.viewer(user)
  pizzas = pizzas_for_latecomer(db, viewer, order_id)
  var late = access.late_slices(db, viewer, order_id)
  at = late.find_last_where(slice => {
    slice.member_id == viewer.id
      and slice.box_number == box_number
      and slice.topping(pizzas) == topping
  }) else fail calls.invalid("You have no such slice to put back.")

  late.remove(at)
  db.late_slices.put(order_id, late)
}

// The pizzas as they were at closing. Fails unless the viewer may take and put back their spares.
fn pizzas_for_latecomer(db: State, viewer: Viewer, order_id: Str) -> List<Pizza> {
  closing = access.closing(db, viewer, order_id)
    else fail calls.invalid("Only a closed order has spare slices to take.")
  if not access.has_missed(db, viewer, order_id) {
    fail calls.invalid("You answered in time, so your slices stay as they were ordered.")
  }

  // It would change everyone's share, which only a change to the bill may do.
  if access.bill(db, viewer, order_id) is not none {
    fail calls.invalid("The bill has been split, so slices can't be taken or put back any more.")
  }

  closing.pizzas
}
