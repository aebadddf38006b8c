// How members answer an order, for themselves and for their guests.
import calls { Edit, Seen }
import server/backend { Tx, User }
import server/private_rows { Private }
import ../share/menu { Choice, Menu }
import ./access { Eater }
import ./records { Answer, Name }
import ./roles { Role }
import ./state { State }

// An open order is planned again each time that it's shown, which this keeps quick.
pub const max_eaters = 200

// It's from a member, to an open order, and ticks something on that order's menu.
spec fn is_valid(choice: Choice, user: User, db: State, order_id: Str) -> Bool {
  user.role > Role.waiting.rank()
    and db.open_menu(order_id) is some(menu)
    and choice.accepts_some_of(menu)
}

spec fn has_room(db: State, order_id: Str) -> Bool { db.answers.count_in(:under(order_id)) < 200 }

spec fn has_place_for(user: User, db: State, order_id: Str) -> Bool {
  stored = db.answers.row((order_id, user.id)) else return has_room(db, order_id)
  stored.owner == user.id
}

// That one answer now says what was given, and every other is as it was.
spec fn has_saved(db: State, before: State, order_id: Str, eater_id: Str, given: Answer) -> Bool {
  db.answer(order_id, eater_id) is some(saved)
    and db.open_menu(order_id) is some(menu)
    and saved.choice.is_as_given(given.choice, menu)
    and saved.guest_name == given.guest_name
    and db.answers.differs_only_at(before.answers, (order_id, eater_id))
}

// Sets the user's own choice, which is none until they first answer.
export mutation choose(
  user: User,
  edit db: State,
  order_id: Text,
  change: Edit<Choice?>,
) -> Choice? {
  // `over` returns what was typed, unless the form began from some other answer.
  spec was = (old db).answer(order_id, user.id)?.choice
  claim succeeds
    == (change.over(was) returns some(given)
      and is_valid(given, user, old db, order_id)
      and has_place_for(user, old db, order_id))

  claim if succeeds and change.over(was) returns some(given) {
    has_saved(db, old db, order_id, user.id, Answer { choice: given })
      and result == db.answer(order_id, user.id)?.choice
  }

  viewer = access.viewer(user)
  menu = access.open_order(db, viewer, order_id).details.menu
  saved = access.eater_to(:change, db, viewer, order_id, viewer.id)
  if saved is none { check_has_room(db, order_id) }

  typed = change.over(saved?.choice) else fail calls.invalid("Tick at least one topping.")
  choice = on_the_menu(typed, menu)
  db.answers.put((order_id, viewer.id), Private(viewer.id, Answer { choice }))
  choice
}

pub data Guest { name: Name, choice: Choice }

// This is none unless the user brought that guest.
spec fn guest_of(db: State, user: User, order_id: Str, id: Str) -> Guest? {
  if db.answers.row((order_id, id))?.owner != user.id { return none }
  answer = try db.answer(order_id, id)
  Guest { name: try answer.guest_name, choice: answer.choice }
}

fn as_guest(eater: Eater?) -> Guest? {
  Eater { name, host, choice, .. } = try eater
  if host is none { none } else { Guest { name, choice: try choice } }
}

export mutation add_guest(user: User, edit db: State, edit tx: Tx, order_id: Text, guest: Guest) {
  claim succeeds == (is_valid(guest.choice, user, old db, order_id) and has_room(old db, order_id))
  claim if succeeds {
    any id: Text {
      (old db).answer(order_id, id) is none and has_saved(db, old db, order_id, id, Answer {
        choice: guest.choice,
        guest_name: guest.name,
      })
    }
  }

  viewer = access.viewer(user)
  choice = on_the_menu(guest.choice, access.open_order(db, viewer, order_id).details.menu)
  check_has_room(db, order_id)
  answer = Answer { choice, guest_name: guest.name }
  db.answers.insert((order_id, tx.new_id()), Private(viewer.id, answer))
}

export mutation change_guest(
  user: User,
  edit db: State,
  order_id: Text,
  id: Text,
  change: Edit<Guest>,
) -> Guest {
  spec was = guest_of(old db, user, order_id, id)
  claim succeeds
    == (was is some(guest)
      and change.over(guest) returns given
      and is_valid(given.choice, user, old db, order_id))
  claim if succeeds and was is some(guest) and change.over(guest) returns given {
    has_saved(db, old db, order_id, id, Answer { choice: given.choice, guest_name: given.name })
      and result == guest_of(db, user, order_id, id)
  }

  viewer = access.viewer(user)
  menu = access.open_order(db, viewer, order_id).details.menu
  saved = as_guest(access.eater_to(:change, db, viewer, order_id, id))
    else fail calls.not_found("That guest is no longer in the order.")

  typed = change.over(saved)
  choice = on_the_menu(typed.choice, menu)
  db.answers.put((order_id, id), Private(viewer.id, Answer { choice, guest_name: typed.name }))
  Guest { name: typed.name, choice }
}

export mutation remove(user: User, edit db: State, order_id: Text, seen: Seen<Eater>) {
  spec key = (order_id, seen.value.id)

  // A member can take their own or their guest's answer out of an open order, as it was shown.
  claim if (old db).open_menu(order_id) is not none
      and (old db).answers.row(key)?.owner == user.id
      and access.viewer(user) returns member
      and access.eater(old db, member, order_id, key.1) is some(shown)
      and seen.check_unchanged(shown) returns _ {
    succeeds
  }

  claim if succeeds {
    db.answers.row(key) is none and db.answers.differs_only_at((old db).answers, key)
  }

  viewer = access.viewer(user)
  _ = access.open_order(db, viewer, order_id)
  eater_id = seen.value.id
  eater = access.eater_to(:remove, db, viewer, order_id, eater_id) else return
  seen.check_unchanged(eater)
  db.answers.remove((order_id, eater_id))
}

fn check_has_room(db: State, order_id: Str) {
  if db.answers.count_under(order_id) >= max_eaters {
    fail calls.invalid("An order can feed {max_eaters} people. Ask the organizer to start another.")
  }
}

// A form may have been open while the menu changed, so this drops any tick that's no longer on it.
fn on_the_menu(choice: Choice, menu: Menu) -> Choice {
  choice.limited_to(menu)
    else fail calls.invalid("Nothing that you ticked is on the menu now. Tick another topping.")
}
