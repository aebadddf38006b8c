// The screens where an organizer fills in an order's details.
import drafts
import editing { Draft }
import locale
import router
import ../../src/setup { Setup }
import ./layout { Field, Shell }
import ./toppings_field { ToppingsField }
import ../../src/organizing

view NewOrderScreen() at "/new-order" in Shell {
  live last = await Server.organizing.last_setup()
  var today = locale.local_date(Clock.now())
  var draft = Draft<Setup>.blank().preset((edit new) => {
    if @today is some(today) { new.date.set(today) }
    if @last is some(last) {
      new.toppings.set(last.toppings)
      new.slices_per_pizza.set(last.slices_per_pizza)
      new.pizzeria.set(last.pizzeria)
    }
  })

  <title>"Start an order"</title>
  <form
    class="card setup"
    edits={edit @draft}
    key={1}
    on.submit={
      id = await Server.organizing.start(form)
      router.push("/orders/{id}")
    }
  >
    <h1>"Start an order"</h1>
    <drafts.Autosave name="order"/>
    <SetupFields draft={edit @draft}/>
    <footer>
      <button class="primary">"Open it to the club"</button>
      <button
        type="button"
        on.click={
          form.reset()
          router.push("/")
        }
      >
        "Never mind"
      </button>
    </footer>
  </form>
}

view EditOrderScreen(id: Text) at "/orders/{id}/edit" in Shell {
  live saved = await Server.organizing.setup_of(id)
  var draft = Draft.of(@saved)

  <title>"Edit the order"</title>
  <form
    class="card setup"
    edits={edit @draft}
    key={id}
    on.submit={
      await Server.organizing.update(id, form)
      router.push("/orders/{id}")
    }
  >
    <h1>"Edit the order"</h1>
    <drafts.Autosave name="order"/>
    <SetupFields draft={edit @draft}/>
    <footer>
      <button class="primary">"Save"</button>
      <button
        type="button"
        on.click={
          form.reset()
          router.push("/orders/{id}")
        }
      >
        "Never mind"
      </button>
    </footer>
  </form>
}

view SetupFields(edit draft: Draft<Setup>) {
  <Field label="Occasion" value={edit @draft.title} placeholder="Board game night" required/>
  <div class="columns">
    <Field label="Date" type="date" value={edit @draft.date} required/>
    <Field label="Slices in a pizza" type="number" value={edit @draft.slices_per_pizza} required/>
  </div>
  <ToppingsField toppings={edit @draft.toppings}/>
  <Field label="Pizzeria" value={edit @draft.pizzeria} placeholder="Its name and phone number"/>
  <Field label="Note to members" value={edit @draft.note} placeholder="I'm calling at 6:30 sharp"/>
}
