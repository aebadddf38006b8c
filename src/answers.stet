// How members answer an order.
import calls { Edit, Seen }
import server/backend { User }
import server/private_rows { Private }
import ../share/menu { Choice, Menu, Ticks }
import ./access { Eater, Viewer }
import ./records { Answer }
import ./state { State }

// An open order is planned again each time that it's shown, which this keeps quick.
const max_eaters = 200

// Sets the user's own choice, which is none until they first answer.
export mutation choose(
  user: User,
  edit db: State,
  order_id: Text,
  change: Edit<Choice?>,
) -> Choice? {
  viewer = access.viewer(user)
  menu = access.open_order(db, viewer, order_id).details.menu
  typed = change.over(access.eater_to(:change, db, viewer, order_id, viewer.id)?.choice)
  choice = on_the_menu(typed else fail calls.invalid("Tick at least one topping."), menu)
  save(edit db, viewer, (order_id, viewer.id), Answer { choice })
  choice
}

export mutation remove(user: User, edit db: State, order_id: Text, seen: Seen<Eater>) {
  viewer = access.viewer(user)
  _ = access.open_order(db, viewer, order_id)
  eater_id = seen.value.id
  eater = access.eater_to(:remove, db, viewer, order_id, eater_id) else return
  seen.check_unchanged(eater)
  db.answers.remove((order_id, eater_id))
}

fn save(edit db: State, viewer: Viewer, key: (Text, Text), take answer: Answer) {
  if not db.answers.has(key) and db.answers.count_under(key.0) >= max_eaters {
    fail calls.invalid("An order can feed {max_eaters} people. Ask the organizer to start another.")
  }

  db.answers.put(key, Private(viewer.id, answer))
}

// A form may have been open while the menu changed, so this drops any tick that's no longer on it.
fn on_the_menu(choice: Choice, menu: Menu) -> Choice {
  choice.limited_to(menu)
    else fail calls.invalid("Nothing that you ticked is on the menu now. Tick another topping.")
}
