// The field in which an organizer lists the toppings on offer.
import editing { Draft }
import widgets/combobox { MultiSelect, Option }

const suggestions: List<Text> = [
  "Margherita", "Pepperoni", "Mushroom", "Veggie", "Hawaiian", "Four cheese", "Sausage",
  "BBQ chicken", "Ham", "Olive", "Spinach", "Onion", "Jalapeño", "Anchovy", "Vegan",
]

pub view ToppingsField(edit toppings: Draft<List<Text>>) {
  live chosen = @toppings.value() else []

  <div class="toppings-field">
    <label for="toppings">"Toppings on offer"</label>
    <MultiSelect
      id="toppings"
      placeholder="Type one and press Enter"
      allows_custom={true}
      chosen={@chosen.map(name => Option { value: name, label: name })}
      options={[]}
      no_options=""
      form-part={edit @toppings}
      on.change={@toppings.set(value.map(option => option.value))}
    />
    <div class="row">
      for name in suggestions if not @chosen.has(name) {
        <button type="button" class="small" on.click={@toppings.add().set(name)}>"+ {name}"</button>
      }
    </div>
  </div>
}
