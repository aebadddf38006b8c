// One order.
import locale
import widgets/tabs
import ../../src/bills
import ../../src/orders { OrderPage, Summary }
import ./bill_card { BillCard }
import ./box_grid { BoxGrid }
import ./eater_table { EaterTable }
import ./guests { MyGuests }
import ./layout { Shell }
import ./my_slices { MySlices }
import ./organizer_tools { OrganizerButtons, YetToAnswer }
import ./payments_table { Payments }
import ./steady_button { watch_buttons }
import ./ticket { Ticket }

table Section | label: Str {
  boxes       | "Boxes"
  eaters      | "Who eats what"
  ticket      | "For the pizzeria"
  payments    | "Payments"
}

view OrderScreen(id: Text, edit show: Section = :boxes) at "/orders/{id}" in Shell {
  live order = await Server.orders.one(id)
  live billing = await Server.bills.one(id)

  // There's no ticket until the order is closed, so nobody reads out pizzas that may still change.
  live sections = Section.all
    .filter(it => it != :ticket or @order.closed is not none)
    .filter(it => it != :payments or (@billing.is_organizer and @billing.bill is not none))
  live shown = if @sections.has(@show) { @show } else { Section.boxes }

  task watch { watch_buttons() }

  <title>{@order.details.title}</title>
  <Heading order={@order}/>
  <div class="order">
    <aside class="stack">
      <MySlices order={@order} is_billed={@billing.bill is not none}/>
      if @order.closed is not none { <BillCard order_id={id} billing={@billing}/> }
      <MyGuests order={@order}/>
      if @order.may_organize { <YetToAnswer order={@order}/> }
    </aside>
    <div class="stack">
      <Totals summary={@order.summary}/>
      <tabs.Tabs
        id="sections"
        aria-label="Show"
        items={@sections}
        selected={@shown}
        on.select={@show = value}
      >
        view label(section) { {section.label} }
      </tabs.Tabs>
      <tabs.Panel id="sections" class="stack">
        match @shown {
          :boxes => <BoxGrid boxes={@order.boxes}/>
          :eaters => <EaterTable order={@order}/>
          :ticket => <Ticket order={@order}/>
          :payments => <Payments order_id={id}/>
        }
      </tabs.Panel>
    </div>
  </div>
}

view Heading(order: OrderPage) {
  <header>
    <hgroup>
      <h1>{order.details.title}</h1>
      <p class="row">
        <span>"{locale.date(order.details.date, :full)} · organized by {order.organizer}"</span>
        if order.closed is some(closed) {
          <span class="badge">
            "Closed by {closed.by}, {locale.date_time(closed.at, :month_and_day)}"
          </span>
        } else {
          <span class="badge success">"Open for answers"</span>
        }
      </p>
    </hgroup>
    if order.may_organize { <OrganizerButtons order={order}/> }
  </header>
  if not order.details.note.is_blank() {
    <p class="note">{order.details.note}</p>
  }
}

view Totals(summary: Summary) {
  <dl class="stats">
    <div><dt>"Pizzas"</dt><dd>{summary.pizzas.size}</dd></div>
    <div><dt>"People"</dt><dd>{summary.people}</dd></div>
    <div><dt>"Slices"</dt><dd>{summary.slices}</dd></div>
    <div><dt>"Spare"</dt><dd>{summary.spare}</dd></div>
  </dl>
}
