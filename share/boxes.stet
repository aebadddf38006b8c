// The pizzas as people see them, in numbered boxes with a name on each slice that's taken.

// `is_mine` is true of the viewer's own slices, and of their guests'.
pub data Slice { eater_id: Text, name: Text, is_mine: Bool }
pub data Side { topping: Text, taken: List<Slice>, spare: Int }
pub data PizzaBox { key number: Int, left: Side, right: Side }

pub fn PizzaBox.is_whole(self) -> Bool { @left.topping == @right.topping }

pub fn PizzaBox.spare(self) -> Int { @left.spare + @right.spare }

// What to ask the pizzeria for.
pub fn PizzaBox.name(self) -> Text {
  if @is_whole() { "Whole {@left.topping}" } else { "Half {@left.topping}, half {@right.topping}" }
}

// One part for each of its toppings.
pub fn PizzaBox.parts(self) -> List<Side> {
  if not @is_whole() { return [@left, @right] }
  [Side { topping: @left.topping, taken: @left.taken + @right.taken, spare: @spare() }]
}

// Each person who eats from this side, and how many slices they have.
pub fn Side.shares(self) -> List<(Slice, Int)> {
  var counts = Map<Slice, Int>()
  for slice in @taken { counts.get_or_insert(slice, 0) += 1 }
  counts.map((slice, count) => (slice, count))
}

// Some slices of one topping in one box.
pub data Portion { box_number: Int, topping: Text, slices: Int }

pub fn portions_for(boxes: [PizzaBox], eater_id: Str) -> List<Portion> {
  portions(boxes, part => part.taken.count(slice => slice.eater_id == eater_id))
}

pub fn spare_portions(boxes: [PizzaBox]) -> List<Portion> { portions(boxes, part => part.spare) }

fn portions(boxes: [PizzaBox], count_in: fn(Side) -> Int) -> List<Portion> {
  var found = List<Portion>()
  for box in boxes {
    for part in box.parts() {
      slices = count_in(part)
      if slices > 0 {
        found.push(Portion { box_number: box.number, topping: part.topping, slices })
      }
    }
  }

  found
}
