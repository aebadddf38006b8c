// A member's slices in a closed order, where a latecomer takes spare ones and puts them back.
import ../../share/boxes { portions_for, spare_portions }
import ../../src/access { Eater }
import ../../src/latecomers
import ../../src/orders { OrderPage }
import ./portions { Portions }
import ./steady_button { SteadyButton }

// The spare slices come first, so that taking one doesn't move their buttons.
pub view FinalSlices(order: OrderPage, me: Eater?, is_billed: Bool) {
  live may_tap = order.has_missed and not is_billed

  if me is none or (@may_tap and order.summary.spare > 0) {
    <h2>
      if me is none { "You aren't in this order" } else { "Still spare" }
    </h2>
    <SpareSlices order={order} may_tap={@may_tap}/>
  }
  if me is some(eater) {
    <h2>"Find your {eater.slices.with_noun("slice", "slices")}"</h2>
    <Portions portions={portions_for(order.boxes, eater.id)}>
      view button(portion) {
        if @may_tap {
          <SteadyButton
            label="Put one back: {portion.topping}, box {portion.box_number}"
            on.press={
              await Server.latecomers.put_back(order.id, portion.box_number, portion.topping)
            }
          >
            "Put one back"
          </SteadyButton>
        }
      }
    </Portions>
  }
}

view SpareSlices(order: OrderPage, may_tap: Bool) {
  if order.summary.spare == 0 {
    <p class="muted">"It has closed, and no slices are spare."</p>
  } else {
    <p class="muted">
      if may_tap {
        "It has closed, but you can take spare slices, and pay for them like anyone else."
      } else {
        "The bill has been split, so these spare slices can't be taken here any more."
      }
    </p>
    <Portions portions={spare_portions(order.boxes)}>
      view button(portion) {
        if may_tap {
          <SteadyButton
            label="Take one {portion.topping} from box {portion.box_number}"
            on.press={
              await Server.latecomers.take_slice(order.id, portion.box_number, portion.topping)
            }
          >
            "Take one"
          </SteadyButton>
        }
      }
    </Portions>
  }
}
