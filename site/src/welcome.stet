// What a visitor sees in place of any screen that needs an account.
import ../../share/boxes { PizzaBox, Side, Slice }
import ./pizza_picture { PizzaPicture }
import ./sign_in { SignInForm }

pub view Welcome() {
  <main class="welcome">
    <div>
      <PizzaPicture box={example_box()}/>
      <h1>"Pizza by the Slice Count"</h1>
      <p>
        "Say how many slices you want and what you'd eat. We'll work out the pizzas, and tell you which box is yours."
      </p>
    </div>
    <SignInForm/>
  </main>
}

fn example_box() -> PizzaBox {
  PizzaBox {
    number: 1,
    left: Side { topping: "Pepperoni", taken: slices_of(["Jo", "Jo", "Jo", "Al"]), spare: 0 },
    right: Side { topping: "Mushroom", taken: slices_of(["Al", "Al", "Me", "Me"]), spare: 0 },
  }
}

fn slices_of(names: [Str]) -> List<Slice> {
  names.map(name => Slice { eater_id: name, name, is_mine: name == "Me" })
}
