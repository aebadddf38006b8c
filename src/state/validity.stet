// What it means for the saved rows to be valid, and the code that checks it. The two are written
// apart, so that one slip can't change both.
part of state

// ## What's valid

// What's true of the saved rows at all times, which other proofs rest on.
pub spec fn State.is_valid(self) -> Bool {
  @answers_fit_menus()
    and @closings_serve_answers()
    and every id: Text { @has_only_given_spares(id) }
}

spec fn State.answers_fit_menus(self) -> Bool {
  every key: (Text, Text) {
    if @answer(key.0, key.1) is some(answer) {
      @orders.row(key.0) is some(order) and answer.choice.fits(order.details.menu)
    }
  }
}

spec fn State.closings_serve_answers(self) -> Bool {
  every id: Text {
    if @closings.row(id) is some(closing) {
      @orders.row(id) is not none and @is_served_by(id, closing.pizzas)
    }
  }
}

// Late slices are from a closed order's boxes, and no half has gone to more people than it has
// slices. Nobody has both late slices and an answer.
pub spec fn State.has_only_given_spares(self, order_id: Str) -> Bool {
  late = @late_slices.row(order_id) else return true
  @closings.row(order_id) is some(closing)
    and @orders.row(order_id) is some(order)
    and every slice in late {
      1 <= slice.box_number <= closing.pizzas.size
        and closing.pizzas[slice.box_number - 1].half(slice.half).eater_ids.size
            + late.count(it => it.box_number == slice.box_number and it.half == slice.half)
          <= order.details.menu.slices_per_pizza / 2
        and @answers.row((order_id, slice.member_id)) is none
    }
}

pub proof fn new_state_is_valid() { claim State {}.is_valid() }

// ## Checking it
// A start checks every row, and the rules check just the orders that a change has touched.

fn State.has_valid_rows(self) -> Bool {
  claim result == @is_valid()

  @answers.all().keys().all(key => @orders.has(key.0))
    and @orders.all().keys().all(id => @can_all_eat(id))
    and @closings.all().keys().all(id => @passes_audit(id))
    and @late_slices.all().keys().all(id => @could_spare(id))
}

fn State.can_all_eat(self, order_id: Str) -> Bool {
  order = @orders.get(order_id) else return true
  @choices(order_id).all((_, choice) => choice.fits(order.details.menu))
}

fn State.passes_audit(self, order_id: Str) -> Bool {
  claim result
    == if @closings.row(order_id) is some(saved) {
      @orders.row(order_id) is not none and @is_served_by(order_id, saved.pizzas)
    }

  closing = @closings.get(order_id) else return true
  order = @orders.get(order_id) else return false
  audit.serves_everyone(closing.pizzas, order.details.menu, @choices(order_id))
}

// The order's late slices were spare at its closing, and went to people with no answer in it.
fn State.could_spare(self, order_id: Str) -> Bool {
  claim result == @has_only_given_spares(order_id)

  late = @late_slices.get(order_id) else return true
  closing = @closings.get(order_id) else return false
  order = @orders.get(order_id) else return false
  late.all(slice => {
    slice.fits(closing.pizzas, late, order.details.menu.slices_per_pizza / 2)
      and not @answers.has((order_id, slice.member_id))
  })
}

// Everyone's choices, by eater id.
fn State.choices(self, order_id: Str) -> Map<Text, Choice> {
  claim every id: Text { result.get(id) == @answer(order_id, id)?.choice }

  rows = @answers.all().under(order_id).to_list()
  Map.of(rows, ((key, stored)) => (key.1, opened(stored).choice))
}
