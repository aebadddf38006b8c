// The people and the order that most scenes begin with.
import calls { Edit, ExportCall, Seen }
import server/scenarios { TestClient }
import ../share/menu { Choice, PizzaSize, Topping }
import ../share/money { Amount, Cash, EntryKind, Money }
import ./access { Eater }
import ./account
import ./people { invited }
import ./setup { Setup }
import ./state { game_night, usual_toppings }
import ./organizing
import ./answers { Guest }
import ./orders
import ./closing
import ./bills { Statement }
import ./payments { Payer, Standing }
import ./latecomers
import ./records { Bill }

pub fn member(name: Str) -> TestClient { invited(name).0 }
pub fn organizer(name: Str = "Olga") -> TestClient { invited(name, :organizer).0 }

pub fn rename(who: TestClient, from: Str, to: Str) {
  _ = who.send(Server.account.rename(Edit<Text>.of(from, to)))
}

// Returns the new order's id.
pub fn start_order(
  by: TestClient,
  toppings: List<Topping> = usual_toppings,
  slices_per_pizza: PizzaSize = 8,
) -> Text {
  by.send(Server.organizing.start(Setup { ..Setup(game_night(toppings)), slices_per_pizza }))
}

// The call that someone's page makes if it hasn't seen an answer from them.
pub fn first_choice(order_id: Str, slices: Int, toppings: List<Topping>) -> ExportCall<Choice?> {
  Server.answers.choose(order_id, Edit<Choice?>.of(none, Choice { slices, toppings }))
}

// Gives or changes someone's own answer.
pub fn ask(who: TestClient, order_id: Str, slices: Int, toppings: List<Topping>) {
  eaters = who.send(Server.orders.one(order_id)).eaters
  was = eaters.first_where(eater => eater.is_mine and eater.host is none)?.choice
  _ = who.send(Server.answers.choose(order_id, Edit<Choice?>.of(was, Choice { slices, toppings })))
}

pub fn bring(host: TestClient, order_id: Str, name: Str, slices: Int, toppings: List<Topping>) {
  host.send(Server.answers.add_guest(order_id, Guest { name, choice: Choice { slices, toppings } }))
}

// Changes a guest's answer from one slice of cheese to two of cheese or ham.
pub fn give_seconds(host: TestClient, order_id: Str, name: Str) {
  guest = Guest { name, choice: Choice { slices: 1, toppings: ["Cheese"] } }
  change = Edit.of(guest, Guest { name, choice: Choice { slices: 2, toppings: ["Cheese", "Ham"] } })
  _ = host.send(Server.answers.change_guest(order_id, eater_named(host, order_id, name).id, change))
}

pub fn eater_named(viewer: TestClient, order_id: Str, name: Str) -> Eater {
  eaters = viewer.send(Server.orders.one(order_id)).eaters
  eaters.first_where(eater => eater.name == name) else panic("{name} hasn't answered")
}

pub fn set_toppings(by: TestClient, id: Str, toppings: List<Topping>) {
  change = Edit.of(Setup(game_night()), Setup(game_night(toppings)))
  _ = by.send(Server.organizing.update(id, change))
}

pub fn close_order(by: TestClient, id: Str) {
  by.send(Server.closing.close(Seen.of(by.send(Server.orders.one(id)).summary)))
}

pub fn call_off(by: TestClient, id: Str) {
  by.send(Server.organizing.cancel(Seen.of(by.send(Server.orders.one(id)).summary)))
}

pub data Night { id: Text, olga: TestClient, ann: TestClient, bo: TestClient, cy: TestClient }

// An open order with three answers. Worked out by hand, its halves are these:
// 1. Ham covers 8 slices, and goes to Ann, who is pickier than Bo.
// 2. Olive covers 5 to ham's 4. Cy gets 2, and Bo 2.
// 3. Ham covers the last 2, which are Ann's and Bo's.
// So box 1 is a whole ham with 2 slices spare, and box 2 is a whole olive with 4.
pub fn busy_night() -> Night {
  (olga, ann, bo, cy) = (organizer(), member("Ann"), member("Bo"), member("Cy"))
  id = start_order(olga)
  ask(ann, id, 5, ["Ham"])
  ask(bo, id, 3, ["Ham", "Olive"])
  ask(cy, id, 2, ["Olive"])
  Night { id, olga, ann, bo, cy }
}

pub fn Night.path(self) -> Text { "/orders/{@id}" }

// The same night, closed.
pub fn closed_night() -> Night {
  night = busy_night()
  close_order(night.olga, night.id)
  night
}

pub fn take_slice(who: TestClient, order_id: Str, box_number: Int, topping: Str) {
  who.send(Server.latecomers.take_slice(order_id, box_number, topping))
}

pub fn put_back(who: TestClient, order_id: Str, box_number: Int, topping: Str) {
  who.send(Server.latecomers.put_back(order_id, box_number, topping))
}

// Dee takes one ham and two olive from `closed_night`, which leaves one ham and two olive spare.
pub fn dee_comes_late(night: Night) -> TestClient {
  dee = member("Dee")
  take_slice(dee, night.id, 1, "Ham")
  for _ in 0..2 { take_slice(dee, night.id, 2, "Olive") }
  dee
}

// Enters or corrects a bill.
pub fn set_bill(by: TestClient, id: Str, pizzas: Amount, extras: Amount, how_to_pay: Str = "") {
  was = by.send(Server.bills.one(id)).bill
  _ = by.send(Server.bills.set(id, Edit<Bill?>.of(was, Bill { pizzas, extras, how_to_pay })))
}

// The same night, closed and with a bill. Ann's share is 17.00, Bo's 11.00 and Cy's 8.00.
pub fn billed_night() -> Night {
  night = closed_night()
  set_bill(night.olga, night.id, 30.00, 6.00)
  night
}

// Another order of the same people's, with guests. Their shares are 15.50, 4.00 and 6.50.
pub fn Night.again_with_guests(self) -> Night {
  id = start_order(@olga)
  ask(@ann, id, 3, ["Ham"])
  bring(@ann, id, "Dee", 2, ["Ham"])
  bring(@bo, id, "Eve", 1, ["Olive"])
  ask(@cy, id, 2, ["Olive"])
  close_order(@olga, id)
  set_bill(@olga, id, 20.00, 6.00)
  Night { ..self, id }
}

// What Ann, Bo and Cy are each told of their own.
pub fn Night.statements(self) -> List<Statement> {
  [@ann, @bo, @cy].map(who => who.send(Server.bills.one(@id)).mine else panic("they have a share"))
}

pub fn Night.shares(self) -> List<Money> { @statements().map(it => it.share) }
pub fn Night.owed(self) -> List<Money> { @statements().map(it => it.owed) }

// Someone's row, as an organizer's screen has it now.
pub fn payer_named(by: TestClient, id: Str, name: Str) -> Payer {
  payers = by.send(Server.payments.list(id)).payers
  payers.first_where(payer => payer.name == name) else panic("{name} has no share")
}

// Records all that someone owes or is due, in one tap.
pub fn settle(by: TestClient, id: Str, name: Str) {
  by.send(Server.payments.settle(Seen.of(payer_named(by, id, name).standing)))
}

pub fn Night.seen(self, name: Str) -> Seen<Standing> {
  Seen.of(payer_named(@olga, @id, name).standing)
}

pub fn Night.settle(self, name: Str) { settle(@olga, @id, name) }

pub fn Night.record(self, name: Str, kind: EntryKind, amount: Cash) {
  @olga.send(Server.payments.record(@seen(name), kind, amount))
}

// The call that removes someone's first entry.
pub fn removal(by: TestClient, id: Str, name: Str) -> ExportCall<()> {
  payer = payer_named(by, id, name)
  Server.payments.remove(id, payer.id, payer.statement.entries[0].number)
}
