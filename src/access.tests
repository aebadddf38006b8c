import calls { Edit, Seen }
import server/access_test { Customer }
import server/request_search
import server/scenarios { TestClient, anonymous }
import server/two_worlds
import ../share/money { EntryKind }
import ./account { joined, signed_in }
import ./club {
  ask, billed_night, bring, give_seconds, call_off, close_order, eater_named, first_choice, member,
  payer_named, put_back, removal, set_bill, set_toppings, settle, start_order, take_slice,
}
import ./main { play }
import ./people { invited }
import ./setup { Setup }
import ./state { game_night }
import ./answers
import ./debts
import ./organizing
import ./payments

// This fails if someone can use what their role doesn't allow. It finds each export by itself. The
// club's orders are meant for all of its members, so those are listed as shared.
test "each route keeps users apart" with scenarios {
  set_time_limit(5m)
  access_test.run(play, set_up_users, [
    :shared("/_calls/account/join"),
    :shared("/_calls/reset/*"),
    :shared("/_calls/orders/*"),
    :shared("/_calls/overview/list"),
    :shared_input("/_calls/answers/*", "order_id"),
    :shared_input("/_calls/latecomers/*", "order_id"),
    :shared_input("/_calls/bills/one", "order_id"),
    :shared_input("/_calls/answers/change_guest", "name"),  // Two guests may have the same name.
  ])
}

// This sends generated calls as each kind of person, and fails on a broken rule or a panic.
test "no call breaks a rule" (seed: request_search.Seed) with scenarios {
  set_time_limit(10m)
  request_search.run(play, seed, set_up_with_typed_entries)
}

// The search can't make up a typed entry or its removal, but it can vary these.
fn set_up_with_typed_entries(name: Str) -> Customer {
  (customer, admin) = (set_up_users(name), signed_in("admin"))
  order_id = copy admin.send(Server.debts.list()).club[0].order.id
  for kind in [EntryKind.refund, EntryKind.payment] {
    seen = Seen.of(payer_named(admin, order_id, name).standing)
    admin.send(Server.payments.record(seen, kind, 1.00))
  }

  admin.send(removal(admin, order_id, name))
  customer
}

// The first test lets a `:shared` route send anything. This one plays a scene twice, changing only
// a secret, and fails if any route then sends an outsider something different.
test "only organizers can tell what a member's email address is" with scenarios {
  set_time_limit(5m)
  two_worlds.run(play, worlds => {
    (admin, (bo, _)) = (signed_in("admin"), invited("bo"))
    answer_with_a_guest(bo, start_order(admin))
    come_late(bo, admin)
    _ = worlds.secretly_either(
      owner: admin,
      outsiders: [bo, anonymous()],
      () => admin.post_call(Server.people.invite("Ann", "ann@example.com", :member)),
      () => admin.post_call(Server.people.invite("Ann", "amy@example.com", :member)),
    )
  })
}

// The pizzas follow from everyone's ticks, so someone who adds a guest to an open order can learn
// something from how they change. That's the price of showing them early, as NOTES.md says.
test "a member isn't sent someone else's ticks while an order is open" with scenarios {
  set_time_limit(5m)
  two_worlds.run(play, worlds => { _ = tick_secretly(edit worlds) }, except: [
    "POST /_calls/answers/add_guest",
  ])
}

test "a member isn't sent someone else's ticks once it's closed" with scenarios {
  set_time_limit(5m)
  two_worlds.run(play, worlds => close_order(signed_in("admin"), tick_secretly(edit worlds)))
}

// Ann's second tick is the secret, and she gets cheese either way. Returns the order's id.
fn tick_secretly(edit worlds: two_worlds.Worlds) -> Text {
  (id, ann, bo) = (start_order(signed_in("admin")), member("Ann"), member("Bo"))
  _ = worlds.secretly_either(
    owner: ann,
    outsiders: [bo],
    () => ann.post_call(first_choice(id, 2, ["Cheese", "Ham"])),
    () => ann.post_call(first_choice(id, 2, ["Cheese", "Olive"])),
  )
  answer_with_a_guest(bo, id)
  come_late(bo, signed_in("admin"))

  // Bo's guess is right in one world, and wrong in the other.
  guess = Eater { ..eater_named(bo, id, "Ann"), choice: Choice { toppings: ["Cheese", "Ham"] } }
  expect bo.post_call(Server.answers.remove(id, Seen.of(guess))).status() == 403
  try_to_offer_only(bo, id, "Ham")
  id
}

// An organizer would be told who hadn't ticked that topping.
fn try_to_offer_only(outsider: TestClient, order_id: Str, topping: Text) {
  change = Edit.of(Setup(game_night()), Setup(game_night([topping])))
  expect outsider.send(Server.organizing.update(order_id, change)) fails _
}

// The tests here copy these calls, since they can't make up a topping that's on the menu.
fn answer_with_a_guest(host: TestClient, order_id: Str, guest: Str = "Gus") {
  ask(host, order_id, 1, ["Cheese"])
  bring(host, order_id, guest, 1, ["Cheese"])
  give_seconds(host, order_id, guest)
}

test "someone who hasn't been let in can't tell that anyone has answered" with scenarios {
  set_time_limit(5m)
  two_worlds.run(play, worlds => {
    (id, ann) = (start_order(signed_in("admin")), member("Ann"))
    answer_with_a_guest(member("Bo"), id)
    come_late(ann, signed_in("admin"))
    outsiders = [joined("Mal"), anonymous()]
    answering = first_choice(id, 2, ["Ham"])
    _ = worlds.secretly(owner: ann, outsiders: outsiders, () => ann.post_call(answering))
    for outsider in outsiders { try_to_offer_only(outsider, id, "Cheese") }
  })
}

test "a member can't tell whether someone else has paid" with scenarios {
  set_time_limit(5m)
  two_worlds.run(play, worlds => {
    night = billed_night()
    answer_with_a_guest(night.ann, start_order(night.olga))
    come_late(night.ann, night.olga)
    settling = Server.payments.settle(night.seen("Bo"))
    _ = worlds.secretly(
      owner: night.olga,
      outsiders: [copy night.ann, joined("Mal"), anonymous()],
      () => night.olga.post_call(settling),
    )

    // Her own entry mustn't give away how many came before it.
    night.record("Ann", :payment, 5.00)
  })
}

// List what a lower role may use after `except`, so that a route that's added later is refused too.
const only_for_admins = """
  /_calls/people/* except /_calls/people/list /_calls/people/invite /_calls/people/withdraw
  /_calls/people/let_in /_calls/people/set_disabled
  """

const only_for_members = """
  /_calls/* except /_calls/account/* /_calls/reset/* /_calls/session /_calls/sign_out
  """

// It leaves slices both to take and to put back.
fn come_late(user: TestClient, clerk: TestClient) {
  id = start_order(clerk)
  ask(clerk, id, 1, ["Ham"])
  close_order(clerk, id)
  for _ in 0..3 { take_slice(user, id, 1, "Ham") }
  put_back(user, id, 1, "Ham")
}

// This is called for each of two users, on one server.
fn set_up_users(name: Str) -> Customer {
  (user, signed_out, admin) = (member(name), joined("old-{name}"), signed_in("admin"))
  expect signed_out.post("/_calls/sign_out", "").status() == 204
  ((clerk, _), (leaver, leaver_id)) =
    (invited("clerk-{name}", :organizer), invited("left-{name}", :organizer))
  newcomer = joined("waiting-{name}")
  (closed_id, order_id) = (start_order(clerk), start_order(clerk))
  ask(user, closed_id, 1, ["Ham"])
  close_order(clerk, closed_id)
  call_off(clerk, start_order(clerk))
  come_late(user, clerk)
  set_toppings(clerk, order_id, ["Cheese", "Ham"])
  ask(leaver, order_id, 2, ["Ham"])
  answer_with_a_guest(user, order_id, "guest-{name}")
  set_bill(clerk, closed_id, 9.00, 1.00)
  settle(clerk, closed_id, name)
  set_bill(clerk, closed_id, 1.00, 1.00)  // so that there's something to refund
  Customer {
    people: [user],
    staff: [copy admin, copy clerk],  // They may see every user's data.
    staff_only: [
      "/_calls/people/*", "/_calls/organizing/*", "/_calls/closing/*", "/_calls/bills/set",
      "/_calls/payments/*",
    ],
    refused: [
      (signed_out, "/_calls/account/my_name"),
      (newcomer, only_for_members),
      (clerk, only_for_admins),
    ],
    leavers: [(leaver, admin.new_call(Server.people.set_disabled(leaver_id, true)))],
  }
}
