// Who may see and do what. Queries and mutations get their rows from these functions, and don't
// test the user themselves.
import calls
import fields
import server/backend { User }
import server/private_rows { Private }
import server/store
import ../share/menu { Choice }
import ../share/money { Money }
import ./account
import ./halves { Want, can_be_served, has_each_once, slices_wanted }
import ./pizzas { Pizza }
import ./records { Answer, Bill, Closing, Order, Share }
import ./roles { Role }
import ./spares { LateSlice }
import ./state { State }

// A caller who has been let in. Only this module can make one, so a query can't skip the test.
pub check Viewer { pub readonly id: Text, pub readonly is_organizer: Bool }

pub fn viewer(user: User) -> Viewer {
  claim succeeds == (user.role > Role.waiting.rank())
  claim if succeeds {
    result.id == user.id and result.is_organizer == (user.role >= Role.organizer.rank())
  }

  if user.role < Role.member.rank() {
    fail calls.forbidden("You've joined. Now ask an organizer to let you in.")
  }

  Viewer { id: user.id, is_organizer: user.role >= Role.organizer.rank() }
}

pub fn organizer(user: User) -> Viewer {
  claim succeeds == (user.role >= Role.organizer.rank())

  caller = viewer(user)
  if not caller.is_organizer { fail calls.forbidden("Only an organizer can do that.") }
  caller
}

// ## Orders
// Every member may read every order.

// The newest orders and their ids, newest first.
pub fn orders(db: State, _viewer: Viewer, limit: Size) -> List<(Text, Order)> {
  db.orders.all().reversed().limit(limit).to_list()
}

pub fn open_order_ids(db: State, _viewer: Viewer) -> List<Text> {
  db.orders.all().keys().filter(id => not db.closings.has(id))
}

pub fn closed_order_ids(db: State, _viewer: Viewer, cursor: Str, limit: Size) -> store.Page<Text> {
  db.closings.all().reversed().page(cursor, limit, (id, _) => some(copy id))
}

pub fn order(db: State, _viewer: Viewer, id: Str) -> Order {
  db.orders.get(id) else fail calls.not_found("There's no such order. It may have been called off.")
}

pub fn closing(db: State, _viewer: Viewer, id: Str) -> Closing? { db.closings.get(id) }

pub fn open_order(db: State, viewer: Viewer, id: Str) -> Order {
  claim succeeds == (db.orders.has(id) and not db.closings.has(id))

  if db.closings.has(id) {
    fail calls.invalid("This order has been closed, so it can't be changed any more.")
  }

  order(db, viewer, id)
}

// ## Answers

pub type AnswerAction = read_ticks | change | remove

table may(action: AnswerAction, is_owner: Bool, is_organizer: Bool) -> Bool {
  _                      | true | _    => true
  :read_ticks or :remove | _    | true => true
  _                      | _    | _    => false
}

// What one viewer may know of an answer, or of a latecomer.
pub data Eater {
  key id: Text,
  name: Text,
  host: Text?,  // For a guest, this names the member who brought them.
  slices: Int,
  choice: Choice?,  // This is none if the viewer may not read their ticks, or they came late.
  is_mine: Bool,
  may_remove: Bool,
}

pub Eater is fields.Fields

// The eater has what's in their saved answer, but its ticks only if the viewer may read them.
pub spec fn Eater.is_as_saved(self, db: State, viewer: Viewer, order_id: Str) -> Bool {
  answer = db.answer(order_id, @id) else return false
  is_theirs = db.answers.row((order_id, @id))?.owner == viewer.id
  @slices == answer.choice.slices
    and @is_mine == is_theirs
    and if is_theirs or viewer.is_organizer { @choice == answer.choice } else { @choice is none }
}

pub fn show_answer(db: State, viewer: Viewer, id: Str, stored: Private<Answer>) -> Eater {
  claim (result.choice is not none) == (stored.owner == viewer.id or viewer.is_organizer)

  answer = stored.read(private_rows.read_as(stored.owner)) else panic("its owner can read it")
  (owner, is_mine) = (account.name_of(db, stored.owner), stored.owner == viewer.id)
  Eater {
    id,
    name: answer.guest_name else owner,
    host: if answer.guest_name is none { none } else { owner },
    slices: answer.choice.slices,
    choice: if may(:read_ticks, is_mine, viewer.is_organizer) { answer.choice } else { none },
    is_mine,
    may_remove: may(:remove, is_mine, viewer.is_organizer),
  }
}

pub fn eaters(db: State, viewer: Viewer, order_id: Str) -> List<Eater> {
  claim every eater in result { eater.is_as_saved(db, viewer, order_id) }
  claim result.all_distinct(eater => eater.id)
  claim every id: Text {
    if db.answer(order_id, id) is not none {
      any eater in result { eater.id == id }
    }
  }

  db.answers.all()
    .under(order_id)
    .to_list()
    .map(((key, stored)) => show_answer(db, viewer, key.1, stored))
}

pub fn eater(db: State, viewer: Viewer, order_id: Str, id: Str) -> Eater? {
  show_answer(db, viewer, id, try db.answers.get((order_id, id)))
}

// The same, but fails unless the viewer may do `action` to their answer.
pub fn eater_to(action: AnswerAction, db: State, viewer: Viewer, order_id: Str, id: Str) -> Eater? {
  stored = try db.answers.get((order_id, id))
  if not may(action, stored.owner == viewer.id, viewer.is_organizer) {
    fail calls.forbidden("Those are someone else's slices.")
  }

  show_answer(db, viewer, id, stored)
}

// ## Latecomers
// Every member may see who has taken which spare slices.

// The order has closed with no answer of the viewer's own. Their guests' don't count.
pub fn has_missed(db: State, viewer: Viewer, order_id: Str) -> Bool {
  db.closings.has(order_id) and not db.answers.has((order_id, viewer.id))
}

pub fn late_slices(db: State, _viewer: Viewer, order_id: Str) -> List<LateSlice> {
  db.late_slices.get(order_id) else []
}

pub fn latecomers(db: State, viewer: Viewer, order_id: Str) -> List<Eater> {
  claim every eater in result {
    eater.slices == db.slices_taken(order_id, eater.id)
      and eater.slices >= 1
      and eater.choice is none
  }

  claim result.all_distinct(eater => eater.id)
  claim every slice in db.late(order_id) {
    any eater in result { eater.id == slice.member_id }
  }

  spares.holders(late_slices(db, viewer, order_id)).map(((id, slices)) => Eater {
    id,
    name: account.name_of(db, id),
    host: none,
    slices,
    choice: none,
    is_mine: id == viewer.id,
    may_remove: false,
  })
}

// ## Pizzas
// Every member may see them. They're planned from everyone's ticks, which don't leave `pizzas_of`.

// There's one want for each of the order's saved answers, with its slices and its ticks.
pub spec fn are_its_answers(wants: [Want], db: State, order_id: Str) -> Bool {
  has_each_once(wants)
    and every want in wants {
      db.answer(order_id, want.eater_id) is some(answer)
        and want.slices == answer.choice.slices
        and want.toppings == answer.choice.toppings
    }
    and every id: Text {
      if db.answer(order_id, id) is not none {
        any want in wants { want.eater_id == id }
      }
    }
}

// The pizzas are what the brief's rule makes of the order's saved answers.
pub spec fn are_planned_for(planned: [Pizza], db: State, order_id: Str) -> Bool {
  db.orders.row(order_id) is some(saved) and any wants: List<Want> {
    are_its_answers(wants, db, order_id)
      and pizzas.follow_the_rule(planned, saved.details.menu, wants)
  }
}

pub inline fn pizzas_of(db: State, viewer: Viewer, order_id: Str) -> List<Pizza> {
  claim succeeds == db.orders.has(order_id)
  claim if succeeds and db.closings.row(order_id) is some(saved) { result == saved.pizzas }
  claim if succeeds and not db.closings.has(order_id) { db.is_served_by(order_id, result) }
  claim if succeeds and not db.closings.has(order_id) { are_planned_for(result, db, order_id) }

  menu = order(db, viewer, order_id).details.menu
  if db.closings.get(order_id) is some(closing) { return closing.pizzas }

  pizzas.plan(menu, wants_in(db, order_id)) catch _ {
    panic("the rules leave everyone a topping on the menu")
  }
}

fn wants_in(db: State, order_id: Str) -> List<Want> {
  claim are_its_answers(result, db, order_id)
  claim every id: Text { slices_wanted(result, id) == db.slices_asked(order_id, id) }
  claim if db.is_valid() and db.open_menu(order_id) is some(menu) {
    can_be_served(menu.toppings, result)
  }

  db.answers.all().under(order_id).to_list().map(((key, stored)) => {
    answer = stored.read(private_rows.read_as(stored.owner)) else panic("its owner can read it")
    Choice { slices, toppings } = answer.choice
    Want { eater_id: key.1, slices: u8(slices), toppings: toppings.map(name => Text(name)) }
  })
}

// ## Bills
// Every member may read every bill. A share is only for its member and the organizers.

pub fn bill(db: State, _viewer: Viewer, order_id: Str) -> Bill? { db.bills.get(order_id) }

pub fn share(db: State, viewer: Viewer, order_id: Str, member_id: Str) -> Share? {
  claim if member_id == viewer.id or viewer.is_organizer {
    result == db.share(order_id, member_id)
  } else {
    result is none
  }

  if member_id != viewer.id and not viewer.is_organizer { return none }
  stored = try db.shares.get((order_id, member_id))
  stored.read(private_rows.read_as(member_id))
}

// For each of the order's answers, the id of the member who gave it, and its slices.
pub fn slices_by_member(db: State, viewer: Viewer, order_id: Str) -> List<(Text, Int)> {
  claim result == db.slices_by_member(order_id)

  db.answers.all()
    .under(order_id)
    .to_list()
    .map(((key, stored)) => (stored.owner, show_answer(db, viewer, key.1, stored).slices))
}

// The order's shares that the viewer may read, each with its member's id.
pub fn shares(db: State, viewer: Viewer, order_id: Str) -> List<(Text, Share)> {
  claim every found in result { db.share(order_id, found.0) == found.1 }
  claim every id: Text {
    if viewer.is_organizer and db.share(order_id, id) is not none {
      any found in result { found.0 == id }
    }
  }

  db.shares.all()
    .under(order_id)
    .keys()
    .filter_map(key => share(db, viewer, order_id, key.1).map(found => (key.1, found)))
}

// The id of each order on which the viewer isn't settled, oldest first, and what they owe on it.
pub fn my_debts(db: State, viewer: Viewer) -> List<(Text, Money)> {
  claim every debt in result {
    debt.1 != 0 and db.share(debt.0, viewer.id)?.cents_owed() == debt.1.units
  }

  claim every id: Text {
    if db.share(id, viewer.id) is some(mine) and mine.cents_owed() != 0 {
      any debt in result { debt.0 == id }
    }
  }

  db.shares
    .all_with_key(it => it.of_member, viewer.id)
    .keys()
    .map(key => (key.0, owed(db, viewer, key)))
}

// For an organizer, the same for every order on which anyone isn't, with what each of those owes.
pub fn club_debts(db: State, viewer: Viewer) -> List<(Text, List<Money>)> {
  if not viewer.is_organizer { return [] }

  db.bills.all()
    .keys()
    .map(
      id => (
        id,
        db.shares.all_with_key(it => it.in_order, id).keys().map(key => owed(db, viewer, key)),
      )
    )
    .filter(((_, amounts)) => not amounts.is_empty())
}

fn owed(db: State, viewer: Viewer, key: (Text, Text)) -> Money {
  share(db, viewer, key.0, key.1)?.owed() else panic("the viewer may read that share")
}
