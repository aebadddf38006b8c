// The pizzas as people see them, in numbered boxes with a name on each slice that's taken.

// `is_mine` is true of the viewer's own slices, and of their guests'.
pub data Slice { eater_id: Text, name: Text, is_mine: Bool }
pub data Side { topping: Text, taken: List<Slice>, spare: Int }
pub data PizzaBox { key number: Int, left: Side, right: Side }

pub spec fn Side.slices_for(self, eater_id: Str) -> Int {
  @taken.count(slice => slice.eater_id == eater_id)
}

pub spec fn PizzaBox.slices_for(self, eater_id: Str) -> Int {
  @left.slices_for(eater_id) + @right.slices_for(eater_id)
}

pub fn PizzaBox.is_whole(self) -> Bool { @left.topping == @right.topping }

pub fn PizzaBox.spare(self) -> Int { @left.spare + @right.spare }

pub spec fn PizzaBox.is_called(self, name: Str) -> Bool {
  is_name_for(name, @left.topping, @right.topping)
}

pub spec fn is_name_for(name: Str, left: Str, right: Str) -> Bool {
  if left == right { name == "Whole {right}" } else { name == "Half {left}, half {right}" }
}

// What to ask the pizzeria for.
pub fn PizzaBox.name(self) -> Text {
  claim @is_called(result)

  if @is_whole() { "Whole {@left.topping}" } else { "Half {@left.topping}, half {@right.topping}" }
}

// One part for each of its toppings.
pub fn PizzaBox.parts(self) -> List<Side> {
  claim result.flat_map(part => part.taken) == @left.taken + @right.taken
  claim result.sum(part => part.spare) == @left.spare + @right.spare
  claim result == [@left, @right] or every part in result {
    @left.topping == part.topping and part.topping == @right.topping
  }

  if not @is_whole() { return [@left, @right] }
  [Side { topping: @left.topping, taken: @left.taken + @right.taken, spare: @spare() }]
}

// Each person who eats from this side, and how many slices they have.
pub fn Side.slices_by_eater(self) -> List<(Slice, Int)> {
  claim every (slice, count) in result { count == @taken.count(it => it == slice) }
  claim result.all_distinct(tally => tally.0)
  claim result.sum(((_, count)) => count) == @taken.size

  var counts = Map<Slice, Int>()
  for at, slice in @taken {
    invariant every one: Slice {
      (counts.get(one) else 0) == @taken[..at].count(it => it == one)
    }

    invariant counts.values().sum() == at

    counts.get_or_insert(slice, 0) += 1
  }

  counts.map((slice, count) => (slice, count))
}

// Some slices of one topping in one box.
pub data Portion { box_number: Int, topping: Text, slices: Int }

spec fn PizzaBox.count_with(self, topping: Str, count_in: pure fn(Side) -> Int) -> Int {
  (if @left.topping == topping { count_in(@left) } else { 0 })
    + (if @right.topping == topping { count_in(@right) } else { 0 })
}

// For each box's number and each topping, the list has just as many slices as the boxes do.
spec fn lists_just(listed: [Portion], boxes: [PizzaBox], count_in: pure fn(Side) -> Int) -> Bool {
  every number: Int {
    every topping: Text {
      listed.sum(it => if it.box_number == number and it.topping == topping {
        it.slices
      } else {
        0
      })
        == boxes.sum(box => if box.number == number {
          box.count_with(topping, count_in)
        } else {
          0
        })
    }
  }
}

pub fn portions_for(boxes: [PizzaBox], eater_id: Str) -> List<Portion> {
  claim lists_just(result, boxes, side => side.slices_for(eater_id))
  claim result.sum(portion => portion.slices) == boxes.sum(box => box.slices_for(eater_id))

  portions(boxes, part => part.taken.count(slice => slice.eater_id == eater_id))
}

pub fn spare_portions(boxes: [PizzaBox]) -> List<Portion> {
  claim if every box in boxes { box.left.spare >= 0 and box.right.spare >= 0 } {
    lists_just(result, boxes, side => side.spare)
  }

  portions(boxes, part => part.spare)
}

fn portions(boxes: [PizzaBox], count_in: fn(Side) -> Int) -> List<Portion> {
  var found = List<Portion>()
  for box in boxes {
    for part in box.parts() {
      slices = count_in(part)
      if slices > 0 {
        found.push(Portion { box_number: box.number, topping: part.topping, slices })
      }
    }
  }

  found
}
