// What an organizer offers, and what people choose from it. A form shows the message that follows
// each `where`.
import unicode

pub const max_toppings = 20

// A topping is known by its name. So it can't be renamed into something that nobody ticked.
pub type Topping = Text
  where not it.is_blank() and it.char_count() <= 40, "Keep a topping's name to 40 characters."

// Names that differ only in case or spacing have the same key, and mean the same topping.
pub fn topping_key(name: Str) -> Text { unicode.name_key(unicode.words(name).join(" ")) }

pub type Toppings = List<Topping> where 1 <= it.size <= max_toppings, "List from 1 to 20 toppings."

pub type PizzaSize = Int
  where 2 <= it <= 24 and it % 2 == 0, "Choose an even number up to 24, so a pizza can be halved."

pub data Menu { toppings: Toppings, slices_per_pizza: PizzaSize = 8 }

pub const max_slices = 24

pub type SliceCount = Int where 1 <= it <= max_slices, "Ask for 1 to 24 slices."

pub type Ticks = List<Topping> where it.size >= 1, "Tick at least one topping."

// What one person asks for.
pub data Choice { slices: SliceCount = 2, toppings: Ticks }

// ## Saved ticks
// A saved tick is spelled as its order's menu spelled it, so the rules and the planner compare the
// two letter for letter. `limited_to` makes that so, and `check_spellings` in src/organizing.stet
// keeps it so.

// One of the ticks is on the menu, letter for letter.
pub fn Choice.fits(self, menu: Menu) -> Bool {
  claim result == any topping in menu.toppings { @toppings.has(topping) }

  @toppings.any(topping => menu.toppings.has(topping))
}

// ## Ticks that aren't saved in this order yet
// These may be from another order, or from a form that was open while a topping was respelled. So
// they match the menu in any spelling.

// One of the ticks is for that topping, however each is spelled.
pub spec fn Choice.accepts(self, topping: Str) -> Bool {
  any tick in @toppings { topping_key(tick) == topping_key(topping) }
}

pub spec fn Choice.accepts_some_of(self, menu: Menu) -> Bool {
  any topping in menu.toppings { @accepts(topping) }
}

// It has the same number of slices, and ticks just the menu's toppings that `given` accepts.
pub spec fn Choice.is_as_given(self, given: Choice, menu: Menu) -> Bool {
  @slices == given.slices and every topping: Topping {
    @toppings.has(topping) == (given.accepts(topping) and menu.toppings.has(topping))
  }
}

// Keeps just the ticks that are on the menu, in its order and its spelling. Returns none if that
// leaves nothing.
pub fn Choice.limited_to(self, menu: Menu) -> Choice? {
  claim (result is not none) == @accepts_some_of(menu)
  claim if result is some(kept) { kept.is_as_given(self, menu) }

  ticked = @toppings.map(tick => topping_key(tick))
  toppings = try Ticks.of(menu.toppings.filter(topping => ticked.has(topping_key(topping))))
  Choice { slices: @slices, toppings }
}
