// How a member who missed an order takes its spare slices, and puts them back.
import calls
import server/backend { User }
import ../share/menu { max_slices }
import ./access { Viewer }
import ./answers { max_eaters }
import ./pizzas { Pizza, WhichHalf }
import ./roles { Role }
import ./spares { LateSlice }
import ./state { State }

// This takes no `Seen`, since a tap still counts if the screen is behind on anything else. Its
// claims are in `taking_is_exact`.
export mutation take_slice(
  user: User,
  edit db: State,
  order_id: Text,
  box_number: Int,
  topping: Text,
) {
  viewer = access.viewer(user)
  half_size = access.order(db, viewer, order_id).details.menu.slices_per_pizza / 2
  pizzas = pizzas_for_latecomer(db, viewer, order_id)
  late = access.late_slices(db, viewer, order_id)
  half = spares.find_spare(pizzas, late, half_size, box_number, topping)
    else fail calls.invalid("That box has no spare slice of that topping left.")

  held = spares.held_by(viewer.id, late)
  if held >= max_slices {
    fail calls.invalid("One person can have up to {max_slices} slices.")
  }

  people = db.answers.count_under(order_id) + Set.of(late.map(slice => slice.member_id)).size
  if held == 0 and people >= max_eaters {
    fail calls.invalid("An order can feed {max_eaters} people, and this one is full.")
  }

  db.late_slices.put(order_id, late + [LateSlice { member_id: viewer.id, box_number, half }])
}

export mutation put_back(
  user: User,
  edit db: State,
  order_id: Text,
  box_number: Int,
  topping: Text,
) {
  spec was = (old db).late(order_id)
  claim succeeds
    == (is_latecomer(user, old db, order_id)
      and any slice in was { is_from(slice, user, old db, order_id, box_number, topping) })

  // They lose one such slice, and nothing else changes.
  claim if succeeds {
    keeps_the_rest(db, old db, order_id) and any at in 0..was.size {
      is_from(was[at], user, db, order_id, box_number, topping)
        and db.late(order_id) == was[..at] + was[at + 1..]
    }
  }

  // Everyone else keeps theirs.
  claim db.late(order_id).filter(slice => slice.member_id != user.id)
    == was.filter(slice => slice.member_id != user.id)

  viewer = access.viewer(user)
  pizzas = pizzas_for_latecomer(db, viewer, order_id)
  var late = access.late_slices(db, viewer, order_id)
  at = late.find_last_where(slice => {
    slice.member_id == viewer.id
      and slice.box_number == box_number
      and slice.topping(pizzas) == topping
  }) else fail calls.invalid("You have no such slice to put back.")

  late.remove(at)
  db.late_slices.put(order_id, late)
}

// The pizzas as they were at closing. Fails unless the viewer may take and put back their spares.
fn pizzas_for_latecomer(db: State, viewer: Viewer, order_id: Str) -> List<Pizza> {
  closing = access.closing(db, viewer, order_id)
    else fail calls.invalid("Only a closed order has spare slices to take.")
  if not access.has_missed(db, viewer, order_id) {
    fail calls.invalid("You answered in time, so your slices stay as they were ordered.")
  }

  // It would change everyone's share, which only a change to the bill may do.
  if access.bill(db, viewer, order_id) is not none {
    fail calls.invalid("The bill has been split, so slices can't be taken or put back any more.")
  }

  closing.pizzas
}

// Nothing calls this. On `take_slice`, these claims would swamp a proof in src/outsiders.stet.
pub fn taking_is_exact(user: User, edit db: State, order_id: Text, box_number: Int, topping: Text) {
  claim succeeds
    == (is_latecomer(user, old db, order_id)
      and has_spare(old db, order_id, box_number, topping)
      and is_within_limits(old db, order_id, user.id))

  // They gain that one slice, and nothing else changes.
  claim if succeeds {
    db.late(order_id).last() is some(slice)
      and is_from(slice, user, db, order_id, box_number, topping)
      and db.late(order_id) == (old db).late(order_id) + [slice]
      and keeps_the_rest(db, old db, order_id)
  }

  take_slice(user, edit db, order_id, box_number, topping)
}

// ## What the claims mean

// It's a member with no answer of their own, in an order that's closed and has no bill yet.
spec fn is_latecomer(user: User, db: State, order_id: Str) -> Bool {
  user.role > Role.waiting.rank()
    and db.closings.has(order_id)
    and db.answer(order_id, user.id) is none
    and not db.bills.has(order_id)
}

spec fn has_spare(db: State, order_id: Str, box_number: Int, topping: Str) -> Bool {
  db.orders.row(order_id) is some(order)
    and db.closings.row(order_id) is some(closing)
    and any half: WhichHalf {
      half_size = order.details.menu.slices_per_pizza / 2
      spares.has_spare(closing.pizzas, db.late(order_id), half_size, box_number, topping, half)
    }
}

// They have fewer than 24 slices, and either they're in the order or it has fewer than 200 people.
spec fn is_within_limits(db: State, order_id: Str, member_id: Str) -> Bool {
  held = db.slices_taken(order_id, member_id)
  latecomers = Set.of(db.late(order_id).map(slice => slice.member_id)).size
  held < 24 and (held > 0 or db.answers.count_in(:under(order_id)) + latecomers < 200)
}

spec fn is_from(
  slice: LateSlice,
  user: User,
  db: State,
  order_id: Str,
  box_number: Int,
  topping: Str,
) -> Bool {
  (slice.member_id, slice.box_number) == (user.id, box_number)
    and db.closings.row(order_id) is some(closing)
    and slice.topping(closing.pizzas) == topping
}

spec fn keeps_the_rest(db: State, before: State, order_id: Str) -> Bool {
  db.late_slices.differs_only_at(before.late_slices, order_id)
    and identical(db, State { ..before, late_slices: db.late_slices })
}
