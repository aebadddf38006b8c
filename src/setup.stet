// An order's details as its form has them, and how they're checked before they're saved.
import calls
import time
import unicode
import ../share/menu { Menu, PizzaSize, Topping, Toppings, max_toppings, topping_key }
import ./records { Details, Note, Title }

pub data Setup {
  title: Title,
  date: time.Date,
  toppings: List<Text>,
  slices_per_pizza: PizzaSize = 8,
  pizzeria: Note = "",
  note: Note = "",
}

pub fn Setup.new(details: Details) -> Setup {
  Details { title, date, menu: Menu { toppings, slices_per_pizza }, pizzeria, note } = details
  Setup { title, date, toppings: toppings.map(it => Text(it)), slices_per_pizza, pizzeria, note }
}

pub fn Setup.details(self) -> Details {
  Setup { title, date, toppings, slices_per_pizza, pizzeria, note } = self
  Details { title, date, menu: Menu { toppings: tidy(toppings), slices_per_pizza }, pizzeria, note }
}

// The server doesn't know the club's time zone, so a date has passed once it's over everywhere.
pub fn Setup.check_date(self, now: Moment) {
  if @date < time.date(now - 12h) {
    fail calls.invalid("That date has already passed.", field: "date")
  }
}

// Trims the names, and drops any that's blank or repeats an earlier one.
fn tidy(typed: [Text]) -> Toppings {
  var toppings = List<Topping>(), keys = Set<Text>()
  for entry in typed {
    name = unicode.trim(entry)
    if name.is_empty() or not keys.add(topping_key(name)) { continue }
    topping = Topping.of(name)
      else fail calls.invalid("Keep a topping's name to 40 characters.", field: "toppings")
    toppings.push(topping)
  }

  Toppings.of(toppings)
    else fail calls.invalid("List from 1 to {max_toppings} toppings.", field: "toppings")
}

expect tidy([" Ham ", "", "HAM", "Jalapeño", "JALAPEÑO"]) == ["Ham", "Jalapeño"]
expect tidy(["Four cheese", "Four  cheese"]) == ["Four cheese"]
expect tidy([" "]) fails _
expect tidy(["x".repeat(41)]) fails _
expect tidy(List.filled_by(21, i => "{i}")) fails _
