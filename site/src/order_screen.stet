// One order.
import locale
import ../../src/orders { OrderPage }
import ./box_grid { BoxGrid }
import ./layout { Shell }
import ./my_slices { MySlices }

view OrderScreen(id: Text) at "/orders/{id}" in Shell {
  live order = await Server.orders.one(id)

  <title>{@order.details.title}</title>
  <Heading order={@order}/>
  <div class="order">
    <MySlices order={@order}/>
    <div class="stack">
      <Totals order={@order}/>
      if @order.boxes.is_empty() {
        <p class="empty">"The pizzas will appear here as people answer."</p>
      }
      <BoxGrid boxes={@order.boxes}/>
    </div>
  </div>
}

view Heading(order: OrderPage) {
  <header>
    <hgroup>
      <h1>{order.details.title}</h1>
      <p>"{locale.date(order.details.date, :full)} · organized by {order.organizer}"</p>
    </hgroup>
  </header>
  if not order.details.note.is_blank() { <p class="note">{order.details.note}</p> }
}

view Totals(order: OrderPage) {
  <dl class="stats">
    <div><dt>"Pizzas"</dt><dd>{order.boxes.size}</dd></div>
    <div><dt>"People"</dt><dd>{order.eaters.size}</dd></div>
    <div><dt>"Slices"</dt><dd>{order.eaters.sum(eater => eater.slices)}</dd></div>
    <div><dt>"Spare"</dt><dd>{order.boxes.sum(box => box.spare())}</dd></div>
  </dl>
}
