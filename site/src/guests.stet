// The guests that a member answers for, who need no account.
import editing { Draft }
import icons { Icon }
import widgets/dialog { Dialog }
import ../../share/boxes { portions_for }
import ../../share/menu { Menu }
import ../../src/access { Eater }
import ../../src/answers { Guest }
import ../../src/orders { OrderPage }
import ./choice_fields { SliceStepper, ToppingTicks }
import ./layout { Field }
import ./portions { Portions }
import ./remove_button { RemoveButton }

pub view MyGuests(order: OrderPage) {
  live guests = order.eaters.filter(eater => eater.is_mine and eater.host is not none)
  var is_adding = false

  if order.closed is none or not @guests.is_empty() {
    <div class="card stack my-guests" tabindex="-1">
      <h2>
        if @guests.is_empty() { "Bringing someone?" } else { "Your guests" }
      </h2>
      for guest in @guests { <GuestRow order={order} guest={guest}/> }
      if order.closed is none {
        <div>
          <button on.click={@is_adding = true}><Icon name={icons.user_plus}/>"Add a guest"</button>
        </div>
        if @is_adding {
          <NewGuestDialog order={order} on.close={@is_adding = false}/>
        }
      }
    </div>
  }
}

view GuestRow(order: OrderPage, guest: Eater) {
  var is_changing = false

  <div>
    <div class="guest-name">
      <strong>{guest.name}</strong>
      if order.closed is none and guest.choice is some(choice) {
        <button
          class="ghost icon small"
          aria-label="Change {guest.name}"
          on.click={@is_changing = true}
        >
          <Icon name={icons.pencil}/>
        </button>
        <RemoveButton order_id={order.id} eater={guest}/>
        if @is_changing {
          <GuestDialog
            order={order}
            id={guest.id}
            saved={Guest { name: guest.name, choice }}
            on.close={@is_changing = false}
          />
        }
      }
    </div>
    <Portions portions={portions_for(order.boxes, guest.id)}/>
  </div>
}

view NewGuestDialog(order: OrderPage, on.close) {
  var draft = Draft<Guest>.blank()

  <Dialog aria-label="New guest" on.close={on.close()}>
    <form
      edits={edit @draft}
      key={order.id}
      on.submit={
        await Server.answers.add_guest(order.id, form)
        on.close()
      }
    >
      <GuestFields guest={edit @draft} menu={order.details.menu} on.cancel={on.close()}/>
    </form>
  </Dialog>
}

view GuestDialog(order: OrderPage, id: Text, saved: Guest, on.close) {
  var draft = Draft.of(saved)

  <Dialog aria-label="Your guest" on.close={on.close()}>
    <form
      edits={edit @draft}
      key={id}
      on.submit={
        await Server.answers.change_guest(order.id, id, form)
        on.close()
      }
    >
      <GuestFields guest={edit @draft} menu={order.details.menu} on.cancel={on.close()}/>
    </form>
  </Dialog>
}

view GuestFields(edit guest: Draft<Guest>, menu: Menu, on.cancel) {
  <h2>"What will your guest have?"</h2>
  <Field label="Their name" value={edit @guest.name} required autocomplete="off"/>
  <SliceStepper slices={edit @guest.choice.slices}/>
  <ToppingTicks ticks={edit @guest.choice.toppings} menu={menu}/>
  <footer>
    <button class="primary">"Save guest"</button>
    <button type="button" on.click={on.cancel()}>"Cancel"</button>
  </footer>
}
