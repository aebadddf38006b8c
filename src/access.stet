// Who may see and do what. Queries and mutations get their rows from these functions, and don't
// test the user themselves.
import calls
import server/backend { User }
import ./records { Order }
import ./roles { Role }
import ./state { State }

// A caller who has been let in. Only this module can make one, so a query can't skip the test.
pub check Viewer { pub readonly id: Text, pub readonly is_organizer: Bool }

pub fn viewer(user: User) -> Viewer {
  claim succeeds == (user.role > Role.waiting.rank())

  if user.role < Role.member.rank() {
    fail calls.forbidden("You've joined. Now ask an organizer to let you in.")
  }

  Viewer { id: user.id, is_organizer: user.role >= Role.organizer.rank() }
}

pub fn organizer(user: User) -> Viewer {
  claim succeeds == (user.role >= Role.organizer.rank())

  caller = viewer(user)
  if not caller.is_organizer { fail calls.forbidden("Only an organizer can do that.") }
  caller
}

// ## Orders
// Every member may read every order.

// The newest orders and their ids, newest first.
pub fn orders(db: State, _viewer: Viewer, limit: Size) -> List<(Text, Order)> {
  db.orders.all().reversed().limit(limit).to_list()
}

pub fn order(db: State, _viewer: Viewer, id: Str) -> Order {
  db.orders.get(id) else fail calls.not_found("There's no such order. It may have been canceled.")
}
