// The panel in which a member answers, and then finds their slices or takes spare ones.
import calls
import editing { Draft }
import ../../share/boxes { Portion, portions_for, spare_portions }
import ../../share/menu { Choice }
import ../../src/access { Eater }
import ../../src/answers
import ../../src/latecomers
import ../../src/orders { OrderPage }
import ./choice_fields { SliceStepper, ToppingTicks }
import ./steady_button { SteadyButton }

pub view MySlices(order: OrderPage, is_billed: Bool) {
  live me = order.eaters.first_where(eater => eater.is_mine and eater.host is none)
  var is_changing = false

  <div class="card stack my-slices" tabindex="-1">
    if order.closed is not none {
      <FinalSlices order={order} me={@me} is_billed={is_billed}/>
    } else if @me is some(me) and not @is_changing {
      <h2>"You're in for {me.slices.with_noun("slice", "slices")}"</h2>
      <Portions portions={portions_for(order.boxes, me.id)}/>
      <p class="muted">
        "You ticked {me.choice?.toppings.join(", ") else ""}. "
        "Your boxes can change until the order closes."
      </p>
      <div class="row">
        <button on.click={@is_changing = true}>"Change my answer"</button>
        <WithdrawButton order_id={order.id} me={me}/>
      </div>
    } else {
      <h2>"What will you have?"</h2>
      <ChoiceForm order={order} saved={@me?.choice} on.close={@is_changing = false}/>
    }
  </div>
}

// The spare slices come first, so that taking one doesn't move their buttons.
view FinalSlices(order: OrderPage, me: Eater?, is_billed: Bool) {
  live may_tap = order.has_missed and not is_billed

  if me is none or (@may_tap and order.summary.spare > 0) {
    <h2>
      if me is none { "You aren't in this order" } else { "Still spare" }
    </h2>
    <SpareSlices order={order} may_tap={@may_tap}/>
  }
  if me is some(eater) {
    <h2>"Find your {eater.slices.with_noun("slice", "slices")}"</h2>
    <Portions portions={portions_for(order.boxes, eater.id)}>
      view button(portion) {
        if @may_tap {
          <SteadyButton
            label="Put one back: {portion.topping}, box {portion.box_number}"
            on.press={
              await Server.latecomers.put_back(order.id, portion.box_number, portion.topping)
            }
          >
            "Put one back"
          </SteadyButton>
        }
      }
    </Portions>
  }
}

view SpareSlices(order: OrderPage, may_tap: Bool) {
  if order.summary.spare == 0 {
    <p class="muted">"It has closed, and no slices are spare."</p>
  } else {
    <p class="muted">
      if may_tap {
        "It has closed, but you can take spare slices, and pay for them like anyone else."
      } else {
        "The bill has been split, so these spare slices can't be taken here any more."
      }
    </p>
    <Portions portions={spare_portions(order.boxes)}>
      view button(portion) {
        if may_tap {
          <SteadyButton
            label="Take one {portion.topping} from box {portion.box_number}"
            on.press={
              await Server.latecomers.take_slice(order.id, portion.box_number, portion.topping)
            }
          >
            "Take one"
          </SteadyButton>
        }
      }
    </Portions>
  }
}

view ChoiceForm(order: OrderPage, saved: Choice?, on.close) {
  var draft = Draft.of(saved).preset((edit new) => {
    if saved is none and order.usual is some(usual) { new.set(copy usual) }
    new.switch(true)
  })

  <form
    edits={edit @draft}
    key={order.id}
    on.submit={
      await Server.answers.choose(order.id, form)
      on.close()
    }
  >
    if saved is none and order.usual is not none {
      <p class="muted">"This is filled in from last time."</p>
    }
    <SliceStepper slices={edit @draft.slices}/>
    <ToppingTicks ticks={edit @draft.toppings} menu={order.details.menu}/>
    <footer>
      if saved is none {
        <button class="primary">"Count me in"</button>
      } else {
        <button class="primary">"Save"</button>
        <button type="button" on.click={on.close()}>"Cancel"</button>
      }
    </footer>
  </form>
}

pub view Portions(portions: List<Portion>, button: view(Portion) = view(_portion) {}) {
  <ul class="portions">
    for portion in portions key (portion.box_number, portion.topping) {
      <li>
        <span>
          <span class="box-number">"Box {portion.box_number}"</span>
          " {portion.slices} × {portion.topping}"
        </span>
        button(portion)
      </li>
    }
  </ul>
}

view WithdrawButton(order_id: Text, me: Eater) {
  live decision = calls.deciding_on(me)

  <button class="ghost" on.click={await Server.answers.remove(order_id, @decision.seen)}>
    "Count me out"
  </button>
}
