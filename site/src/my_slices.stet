// A member's own panel, which shows the form, their answer or their final slices.
import calls
import ../../share/boxes { portions_for }
import ../../src/access { Eater }
import ../../src/answers
import ../../src/orders { OrderPage }
import ./choice_form { ChoiceForm }
import ./final_slices { FinalSlices }
import ./portions { Portions }

pub view MySlices(order: OrderPage, is_billed: Bool) {
  live me = order.eaters.first_where(eater => eater.is_mine and eater.host is none)
  var is_changing = false

  <div class="card stack my-slices" tabindex="-1">
    if order.closed is not none {
      <FinalSlices order={order} me={@me} is_billed={is_billed}/>
    } else if @me is some(me) and not @is_changing {
      <h2>"You're in for {me.slices.with_noun("slice", "slices")}"</h2>
      <Portions portions={portions_for(order.boxes, me.id)}/>
      <p class="muted">
        "You ticked {me.choice?.toppings.join(", ") else ""}. "
        "Your boxes can change until the order closes."
      </p>
      <div class="row">
        <button on.click={@is_changing = true}>"Change my answer"</button>
        <WithdrawButton order_id={order.id} me={me}/>
      </div>
    } else {
      <h2>"What will you have?"</h2>
      <ChoiceForm order={order} saved={@me?.choice} on.close={@is_changing = false}/>
    }
  </div>
}

view WithdrawButton(order_id: Text, me: Eater) {
  live decision = calls.deciding_on(me)

  <button class="ghost" on.click={await Server.answers.remove(order_id, @decision.seen)}>
    "Count me out"
  </button>
}
