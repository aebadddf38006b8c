// The first screen, which lists the club's orders.
import icons { Icon }
import locale
import ../../src/account
import ../../src/debts
import ../../src/overview { OrderCard }
import ../../src/people
import ./debt_lists { DebtLists }
import ./layout { Shell }
import ./pizza_picture { PizzaPicture }

view HomeScreen(before: Text? = none) at "/" in Shell {
  live listed = await Server.overview.list(before)
  live unsettled = await Server.debts.list()
  live is_organizer = await Server.account.is_organizer()

  <header>
    <h1>"Pizza nights"</h1>
    if @is_organizer {
      <a class="button primary" href="/new-order"><Icon name={icons.plus}/>"Start an order"</a>
    }
  </header>
  if @is_organizer { <NewcomersAlert/> }
  if @listed.open.is_empty() {
    <div class="empty"><Icon name={icons.pizza}/><p>"No order is open right now."</p></div>
  } else {
    <div class="nights open">
      for order in @listed.open { <Card order={order} is_open={true}/> }
    </div>
  }
  <DebtLists debts={@unsettled}/>
  if not @listed.closed.is_empty() {
    <section>
      <h2>"Already ordered"</h2>
      <div class="nights closed">
        for order in @listed.closed { <Card order={order} is_open={false}/> }
      </div>
      <nav class="row" aria-label="Pages">
        if before is not none { <a href="/">"Newest orders"</a> }
        if @listed.older is some(older) {
          <a href="/?before={older}" class="end">"Older orders"</a>
        }
      </nav>
    </section>
  }
}

view NewcomersAlert() {
  live everyone = Server.people.list()
  live count =
    (@everyone else []).count(person => person.role is :waiting and not person.is_disabled)

  if @count > 0 {
    <p class="alert warning">
      <Icon name={icons.door_open}/>
      <a href="/people">"{@count.with_noun("person is", "people are")} waiting to be let in."</a>
    </p>
  }
}

view Card(order: OrderCard, is_open: Bool) {
  live pizzas = order.summary.pizzas.size

  <a class="night" href="/orders/{order.id}" aria-label={order.title}>
    <small>{locale.date(order.date, :full)}</small>
    <h3>{order.title}</h3>
    <div class="thumbnails" aria-hidden="true">
      for box in order.first_boxes { <PizzaPicture box={box} shows_initials={false}/> }
      if @pizzas > order.first_boxes.size { <span>"+{@pizzas - order.first_boxes.size}"</span> }
      if @pizzas == 0 { <span class="empty-plate"></span> }
    </div>
    <div class="row">
      <span class="totals">
        if @pizzas == 0 {
          "No answers yet"
        } else {
          "{@pizzas.with_noun("pizza", "pizzas")} for {order.summary.people.with_noun("person", "people")}"
        }
      </span>
      if order.my_slices is some(slices) {
        <span class="badge success end">"{slices.with_noun("slice", "slices")} for you"</span>
      } else if is_open {
        <span class="badge primary end">"Add your slices"</span>
      }
    </div>
  </a>
}
