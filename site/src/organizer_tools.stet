// What an organizer has on the screen of an open order.
import calls { Seen }
import icons { Icon }
import router
import widgets/dialog
import ../../src/closing
import ../../src/orders { OrderPage }
import ../../src/organizing
import ../../src/people

pub view OrganizerButtons(order: OrderPage) {
  <div class="row">
    <CancelButton order={order}/>
    <a class="button ghost" href="/orders/{order.id}/edit"><Icon name={icons.pencil}/>"Edit"</a>
    <CloseButton order={order}/>
  </div>
}

view CancelButton(order: OrderPage) {
  fn cancel_order() {
    shown = copy order.summary
    is_sure = await dialog.confirm(
      "Call off this order?",
      detail: "It will be deleted, with its {shown.people.with_noun("answer", "answers")}.",
      accept: "Delete it",
      decline: "Keep it",
      is_destructive: true,
    )
    if not is_sure { return }

    // allow(unchecked-edit): Answers keep coming in, so what counts is what the question showed.
    await Server.organizing.cancel(Seen.of(shown))
    router.replace("/")
  }

  <button class="ghost" on.click={await cancel_order()}>"Call it off"</button>
}

view CloseButton(order: OrderPage) {
  fn close_order() {
    shown = copy order.summary
    pizzas = shown.pizzas.size.with_noun("pizza", "pizzas")
    is_sure = await dialog.confirm(
      "Order {pizzas} for {shown.people.with_noun("person", "people")}?",
      detail: "After this, nobody can join or change their answer. An order can't be reopened.",
      accept: "Close it",
      decline: "Not yet",
    )
    if not is_sure { return }

    // allow(unchecked-edit): Answers keep coming in, so what counts is what the question showed.
    await Server.closing.close(Seen.of(shown))
    router.replace("/orders/{shown.order_id}?show=ticket")
  }

  <button class="primary" disabled={order.boxes.is_empty()} on.click={await close_order()}>
    <Icon name={icons.lock}/>"Close the order"
  </button>
}

// The members to chase before closing.
pub view YetToAnswer(order: OrderPage) {
  live everyone = Server.people.list()
  live names = (@everyone else [])
    .filter(person => person.role != :waiting and not person.is_disabled)
    .filter(person => not order.eaters.any(eater => eater.id == person.id))
    .map(person => person.name)
    .sorted()

  if not @names.is_empty() {
    <div class="card stack yet-to-answer">
      <h2>"Yet to answer"</h2>
      <p class="muted">{@names.join(", ")}</p>
    </div>
  }
}
