// The people and the order that most scenes begin with.
import server/scenarios { TestClient }
import ./people { invited }
import ./setup { Setup }
import ./state { game_night }
import ./organizing

pub fn member(name: Str) -> TestClient { invited(name).0 }
pub fn organizer(name: Str = "Olga") -> TestClient { invited(name, :organizer).0 }

// Starts an order for eight-slice pizzas with cheese, ham or olive, and returns its id.
pub fn start_order(by: TestClient) -> Text { by.send(Server.organizing.start(Setup(game_night()))) }
