// What an organizer has on the screen of an open order.
import calls { Seen }
import icons { Icon }
import router
import widgets/dialog
import ../../src/closing
import ../../src/orders { OrderPage }

pub view OrganizerButtons(order: OrderPage) {
  // Answers keep coming in as the organizer watches, so what counts is what the question showed.
  fn close_order() {
    shown = copy order.summary
    pizzas = shown.pizzas.size.with_noun("pizza", "pizzas")
    is_sure = await dialog.confirm(
      "Order {pizzas} for {shown.people.with_noun("person", "people")}?",
      detail: "After this, nobody can join or change their answer. An order can't be reopened.",
      accept: "Close it",
      decline: "Not yet",
    )
    if not is_sure { return }
    await Server.closing.close(Seen.of(shown))
    router.replace("/orders/{shown.order_id}?show=ticket")
  }

  <button class="primary" disabled={order.boxes.is_empty()} on.click={await close_order()}>
    <Icon name={icons.lock}/>"Close the order"
  </button>
}
