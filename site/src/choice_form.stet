// The form in which a member answers an open order.
import editing { Draft }
import ../../share/menu { Choice }
import ../../src/answers
import ../../src/orders { OrderPage }
import ./choice_fields { SliceStepper, ToppingTicks }

pub view ChoiceForm(order: OrderPage, saved: Choice?, on.close) {
  var draft = Draft.of(saved).preset((edit new) => {
    if saved is none and order.usual is some(usual) { new.set(copy usual) }
    new.switch(true)
  })

  <form
    edits={edit @draft}
    key={order.id}
    on.submit={
      await Server.answers.choose(order.id, form)
      on.close()
    }
  >
    if saved is none and order.usual is not none {
      <p class="muted">"This is filled in from last time."</p>
    }
    <SliceStepper slices={edit @draft.slices}/>
    <ToppingTicks ticks={edit @draft.toppings} menu={order.details.menu}/>
    <footer>
      if saved is none {
        <button class="primary">"Count me in"</button>
      } else {
        <button class="primary">"Save"</button>
        <button type="button" on.click={on.close()}>"Cancel"</button>
      }
    </footer>
  </form>
}
