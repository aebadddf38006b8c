// The people and the order that most scenes begin with.
import calls { Edit, ExportCall }
import server/scenarios { TestClient }
import ../share/menu { Choice, Topping }
import ./access { Eater }
import ./people { invited }
import ./setup { Setup }
import ./state { game_night }
import ./organizing
import ./answers
import ./orders

pub fn member(name: Str) -> TestClient { invited(name).0 }
pub fn organizer(name: Str = "Olga") -> TestClient { invited(name, :organizer).0 }

// Starts an order for eight-slice pizzas with cheese, ham or olive, and returns its id.
pub fn start_order(by: TestClient) -> Text { by.send(Server.organizing.start(Setup(game_night()))) }

// The call that someone's page makes if it hasn't seen an answer from them.
pub fn first_choice(order_id: Str, slices: Int, toppings: List<Topping>) -> ExportCall<Choice?> {
  Server.answers.choose(order_id, Edit<Choice?>.of(none, Choice { slices, toppings }))
}

// Gives or changes someone's own answer.
pub fn ask(who: TestClient, order_id: Str, slices: Int, toppings: List<Topping>) {
  eaters = who.send(Server.orders.one(order_id)).eaters
  was = eaters.first_where(eater => eater.is_mine and eater.host is none)?.choice
  _ = who.send(Server.answers.choose(order_id, Edit<Choice?>.of(was, Choice { slices, toppings })))
}

pub fn eater_named(viewer: TestClient, order_id: Str, name: Str) -> Eater {
  eaters = viewer.send(Server.orders.one(order_id)).eaters
  eaters.first_where(eater => eater.name == name) else panic("{name} hasn't answered")
}
