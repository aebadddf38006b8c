// The fields in which someone says how many slices they want, and what they'd eat.
import editing { Draft }
import icons { Icon }
import ../../share/menu { Menu, SliceCount, Ticks, max_slices, topping_key }
import ./topping_art { ToppingIcon }

pub view ToppingTicks(edit ticks: Draft<Ticks>, menu: Menu) {
  // A topping can be respelled until a saved answer has ticked it. The server would still count an
  // unsent tick in the old spelling, so its box has to stay ticked.
  task follow_spellings {
    restart on menu.toppings

    ticked = @ticks.value() else return
    respelled = ticked.map(tick => {
      menu.toppings.first_where(topping => topping_key(topping) == topping_key(tick)) else tick
    })

    if respelled != ticked { @ticks.set(respelled) }
  }

  <fieldset class="ticks" name="toppings">
    <legend>"Tick every topping that would do"</legend>
    for topping in menu.toppings {
      <label>
        <input type="checkbox" value={topping} checked={edit @ticks}/>
        <ToppingIcon topping={topping}/>
        <span>{topping}</span>
      </label>
    }
    <button type="button" class="link" on.click={@ticks.set(copy menu.toppings)}>
      "Anything is fine"
    </button>
  </fieldset>
}

pub view SliceStepper(edit slices: Draft<SliceCount>) {
  live count = @slices.value() else 0

  // This goes by what the field shows, since that may be out of range.
  fn step(by: Int) {
    shown = @slices.text().trim().to_int() else @count
    @slices.set(shown.clamp(1 - by, max_slices - by) + by)
  }

  <fieldset class="stepper" name="slices">
    <legend>"How many slices?"</legend>
    <button type="button" class="icon" aria-label="One slice fewer" on.click={step(-1)}>
      <Icon name={icons.minus}/>
    </button>
    <input aria-label="Slices" inputmode="numeric" value={edit @slices} required/>
    <button type="button" class="icon" aria-label="One slice more" on.click={step(1)}>
      <Icon name={icons.plus}/>
    </button>
    <span class="appetite" aria-hidden="true">
      for i in 0..@count key i { <Icon name={icons.pizza}/> }
    </span>
  </fieldset>
}
