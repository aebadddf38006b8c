// The words in which claims speak of the saved rows. None of this runs.
part of state

// ## Orders and answers

// The menu of an order that's taking answers.
pub spec fn State.open_menu(self, order_id: Str) -> Menu? {
  if @closings.row(order_id) is none { @orders.row(order_id)?.details.menu } else { none }
}

// A saved answer, as claims read it. This never runs, so it can't give one away.
pub spec fn State.answer(self, order_id: Str, eater_id: Str) -> Answer? {
  stored = try @answers.row((order_id, eater_id))
  stored.read(private_rows.read_as(stored.owner))
}

pub spec fn State.slices_asked(self, order_id: Str, eater_id: Str) -> Int {
  @answer(order_id, eater_id)?.choice.slices else 0
}

pub spec fn State.has_ticked(self, order_id: Str, eater_id: Str, topping: Str) -> Bool {
  @answer(order_id, eater_id) is some(answer)
    and any tick in answer.choice.toppings { tick == topping }
}

// The pizzas give everyone just the slices in their saved answer, with toppings that they ticked.
pub spec fn State.is_served_by(self, order_id: Str, pizzas: [Pizza]) -> Bool {
  every id: Text {
    pizzas.sum(pizza => pizza.slices_for(id)) == @slices_asked(order_id, id)
  }
    and every pizza in pizzas {
      @allows(order_id, pizza.left) and @allows(order_id, pizza.right)
    }
}

spec fn State.allows(self, order_id: Str, half: Half) -> Bool {
  @orders.row(order_id) is some(order)
    and any topping in order.details.menu.toppings { topping == half.topping }
    and half.eater_ids.size <= order.details.menu.slices_per_pizza / 2
    and every id in half.eater_ids { @has_ticked(order_id, id, half.topping) }
}

// ## Spare slices

pub spec fn State.late(self, order_id: Str) -> [LateSlice] { @late_slices.row(order_id) else [] }

pub spec fn State.slices_taken(self, order_id: Str, member_id: Str) -> Int {
  @late(order_id).count(slice => slice.member_id == member_id)
}

// They hold a spare slice that they took with that topping.
pub spec fn State.has_accepted(self, order_id: Str, member_id: Str, topping: Str) -> Bool {
  @closings.row(order_id) is some(closing) and any slice in @late(order_id) {
    slice.member_id == member_id and slice.topping(closing.pizzas) == topping
  }
}

// ## Money

// A saved share, as claims read it.
pub spec fn State.share(self, order_id: Str, member_id: Str) -> Share? {
  stored = try @shares.row((order_id, member_id))
  stored.read(private_rows.read_as(member_id))
}

// For each of an order's answers, the id of the member who gave it, and its slices.
pub spec fn State.slices_by_member(self, order_id: Str) -> [(Text, Int)] {
  @answers.all()
    .under(order_id)
    .to_list()
    .map(
      ((_, stored)) => (
        stored.owner,
        stored.read(private_rows.read_as(stored.owner))?.choice.slices else 0,
      )
    )
}
