// One order.
import locale
import ../../src/orders { OrderPage }
import ./layout { Shell }

view OrderScreen(id: Text) at "/orders/{id}" in Shell {
  live order = await Server.orders.one(id)

  <title>{@order.details.title}</title>
  <Heading order={@order}/>
}

view Heading(order: OrderPage) {
  <header>
    <hgroup>
      <h1>{order.details.title}</h1>
      <p>"{locale.date(order.details.date, :full)} · organized by {order.organizer}"</p>
    </hgroup>
  </header>
  if not order.details.note.is_blank() { <p class="note">{order.details.note}</p> }
}
