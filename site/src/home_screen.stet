// The first screen, which lists the club's orders.
import ../../src/orders
import ./layout { Shell }

view HomeScreen() at "/" in Shell {
  live listed = await Server.orders.list()

  <h1>"Pizza nights"</h1>
  if @listed.is_empty() { <p class="empty">"No order is open right now."</p> }
  for order in @listed { <h2>{order.details.title}</h2> }
}
