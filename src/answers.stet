// How members answer an order, for themselves and for their guests.
import calls { Edit, Seen }
import server/backend { Tx, User }
import server/private_rows { Private }
import ../share/menu { Choice, Menu }
import ./access { Eater }
import ./records { Answer, Name }
import ./state { State }

// An open order is planned again each time that it's shown, which this keeps quick.
const max_eaters = 200

// Sets the user's own choice, which is none until they first answer.
export mutation choose(
  user: User,
  edit db: State,
  order_id: Text,
  change: Edit<Choice?>,
) -> Choice? {
  viewer = access.viewer(user)
  menu = access.open_order(db, viewer, order_id).details.menu
  saved = access.eater_to(:change, db, viewer, order_id, viewer.id)
  if saved is none { check_has_room(db, order_id) }

  typed = change.over(saved?.choice) else fail calls.invalid("Tick at least one topping.")
  choice = on_the_menu(typed, menu)
  db.answers.put((order_id, viewer.id), Private(viewer.id, Answer { choice }))
  choice
}

pub data Guest { name: Name, choice: Choice }

fn as_guest(eater: Eater?) -> Guest? {
  Eater { name, host, choice, .. } = try eater
  if host is none { none } else { Guest { name, choice: try choice } }
}

export mutation add_guest(user: User, edit db: State, edit tx: Tx, order_id: Text, guest: Guest) {
  viewer = access.viewer(user)
  choice = on_the_menu(guest.choice, access.open_order(db, viewer, order_id).details.menu)
  check_has_room(db, order_id)
  answer = Answer { choice, guest_name: guest.name }
  db.answers.insert((order_id, tx.new_id()), Private(viewer.id, answer))
}

export mutation change_guest(
  user: User,
  edit db: State,
  order_id: Text,
  id: Text,
  change: Edit<Guest>,
) -> Guest {
  viewer = access.viewer(user)
  menu = access.open_order(db, viewer, order_id).details.menu
  saved = as_guest(access.eater_to(:change, db, viewer, order_id, id))
    else fail calls.not_found("That guest is no longer in the order.")

  typed = change.over(saved)
  choice = on_the_menu(typed.choice, menu)
  db.answers.put((order_id, id), Private(viewer.id, Answer { choice, guest_name: typed.name }))
  Guest { name: typed.name, choice }
}

export mutation remove(user: User, edit db: State, order_id: Text, seen: Seen<Eater>) {
  viewer = access.viewer(user)
  _ = access.open_order(db, viewer, order_id)
  eater_id = seen.value.id
  eater = access.eater_to(:remove, db, viewer, order_id, eater_id) else return
  seen.check_unchanged(eater)
  db.answers.remove((order_id, eater_id))
}

fn check_has_room(db: State, order_id: Str) {
  if db.answers.count_under(order_id) >= max_eaters {
    fail calls.invalid("An order can feed {max_eaters} people. Ask the organizer to start another.")
  }
}

// A form may have been open while the menu changed, so this drops any tick that's no longer on it.
fn on_the_menu(choice: Choice, menu: Menu) -> Choice {
  choice.limited_to(menu)
    else fail calls.invalid("Nothing that you ticked is on the menu now. Tick another topping.")
}
