// The order's boxes, each with who eats from it.
import ../../share/boxes { PizzaBox, Side }
import ./pizza_picture { PizzaPicture }
import ./topping_art { ToppingIcon }

// An order can have thousands of boxes, and drawing them all would freeze the page.
const boxes_at_first = 60

pub view BoxGrid(boxes: List<PizzaBox>) {
  var shows_all = false
  live count = if @shows_all { boxes.size } else { min(boxes.size, boxes_at_first) }

  if boxes.is_empty() {
    <p class="empty">"The pizzas will appear here as people answer."</p>
  }
  <ul class="boxes">
    for box in boxes[..@count] {
      <li class="box">
        <h3><span class="box-number">"Box {box.number}"</span>" {box.name()}"</h3>
        <PizzaPicture box={box}/>
        for part in box.parts() key part.topping {
          <Tallies side={part} names_topping={not box.is_whole()}/>
        }
      </li>
    }
  </ul>
  if @count < boxes.size {
    <button on.click={@shows_all = true}>"Show all {boxes.size} boxes"</button>
  }
  if not boxes.is_empty() {
    <small class="muted">
      "Each half gets the topping that covers the most slices still wanted. "
      "Yours have green tags, and faded ones are spare."
    </small>
  }
}

// Who eats how many of one topping's slices.
view Tallies(side: Side, names_topping: Bool) {
  <p class="tallies">
    if names_topping {
      <strong><ToppingIcon topping={side.topping}/>"{side.topping} "</strong>
    }
    for (slice, count) in side.slices_by_eater() key slice.eater_id {
      <span class="tally" class.mine={slice.is_mine}>"{slice.name} " <b>{count}</b></span>
      " "
    }
    if side.spare > 0 {
      <span class="tally spare">"Spare " <b>{side.spare}</b></span>
    }
  </p>
}
