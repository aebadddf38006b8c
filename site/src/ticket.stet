// A closed order, laid out to be read down the phone.
import icons { Icon }
import json { Json }
import storage
import widgets/toasts
import ../../share/boxes { PizzaBox }
import ../../src/orders { OrderPage }

// All the pizzas of one kind.
data Line { key name: Text, box_numbers: List<Text> }

fn Line.wording(self) -> Text { "{@box_numbers.size} × {@name}" }

fn Line.boxes(self) -> Text {
  "{if @box_numbers.size == 1 { "Box" } else { "Boxes" }} {@box_numbers.join(", ")}"
}

fn lines_of(boxes: [PizzaBox]) -> List<Line> {
  // The pizzeria is asked for as many pizzas of each kind as there are boxes of it.
  claim every line in result {
    line.box_numbers.size == boxes.count(box => box.is_called(line.name))
  }

  // It's told the numbers that members will look for.
  claim every line in result { line.box_numbers == numbers_of(boxes, line.name) }
  claim result.all_distinct(line => line.name)
  claim result.sum(line => line.box_numbers.size) == boxes.size

  var numbers = Map<Text, List<Text>>()
  for at, box in boxes {
    invariant every name: Text {
      (numbers.get(name)?.size else 0) == boxes[..at].count(it => it.is_called(name))
    }

    invariant every name: Text { (numbers.get(name) else []) == numbers_of(boxes[..at], name) }
    invariant numbers.values().sum(it => it.size) == at

    numbers.get_or_insert(box.name(), []).push("{box.number}")
  }

  numbers.map((name, box_numbers) => Line { name, box_numbers })
}

spec fn numbers_of(boxes: [PizzaBox], name: Str) -> [Text] {
  boxes.filter(box => box.is_called(name)).map(box => "{box.number}")
}

// The names of the lines that have been ticked, which the browser keeps.
data ReadOut { names: List<Text> = [] }

ReadOut is Json

pub view Ticket(order: OrderPage) {
  live lines = lines_of(order.boxes)
  live pizzas = order.boxes.size.with_noun("pizza", "pizzas")
  live total = "{@pizzas}, {order.details.menu.slices_per_pizza} slices to a pizza"

  // A phone may reload the page while the organizer is on the call.
  live read_out = storage.slot("read out {order.id}", ReadOut {})

  fn set_read_out(name: Text, is_read: Bool) {
    @read_out.change(it => {
      it.names.retain(other => other != name)
      if is_read { it.names.push(name) }
    })
  }

  fn copy_order() {
    listed = @lines.map(line => "{line.wording()} ({line.boxes()})").join("\n")
    if await Clipboard.write("{@total}:\n{listed}\nPlease number the boxes.") {
      toasts.show("The order has been copied.", kind: :success)
    } else {
      toasts.show("This browser wouldn't copy it.", kind: :error)
    }
  }

  <div class="ticket">
    <h2>{@total}</h2>
    if not order.details.pizzeria.is_blank() {
      <p class="pizzeria"><Icon name={icons.phone}/>{order.details.pizzeria}</p>
    }
    for line in @lines {
      <label>
        <input
          type="checkbox"
          data-never-store=""
          checked={@read_out.value.names.has(line.name)}
          on.change={set_read_out(line.name, checked)}
        />
        <strong>{line.wording()}</strong>
        <small>{line.boxes()}</small>
      </label>
    }
    <p class="muted">"Tick each line as you read it out, and ask them to number the boxes."</p>
    <div class="row">
      <button on.click={await copy_order()}><Icon name={icons.copy_icon}/>"Copy as text"</button>
      <button on.click={Window.print()}><Icon name={icons.printer}/>"Print"</button>
    </div>
  </div>
}
