// A list of slices by box and topping. Each line can have a button.
import ../../share/boxes { Portion }

pub view Portions(portions: List<Portion>, button: view(Portion) = view(_portion) {}) {
  <ul class="portions">
    for portion in portions key (portion.box_number, portion.topping) {
      <li>
        <span>
          <span class="box-number">"Box {portion.box_number}"</span>
          " {portion.slices} × {portion.topping}"
        </span>
        button(portion)
      </li>
    }
  </ul>
}
