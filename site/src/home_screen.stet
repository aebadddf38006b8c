// The first screen, which lists the club's orders.
import ../../src/orders
import ./layout { Shell }
import ../../src/account

view HomeScreen() at "/" in Shell {
  live listed = await Server.orders.list()
  live is_organizer = await Server.account.is_organizer()

  <header>
    <h1>"Pizza nights"</h1>
    if @is_organizer {
      <a class="button primary" href="/new-order">"Start an order"</a>
    }
  </header>
  if @listed.is_empty() { <p class="empty">"No order is open right now."</p> }
  for order in @listed { <a href="/orders/{order.id}">{order.details.title}</a> }
}
