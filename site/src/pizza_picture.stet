// Draws a pizza slice by slice. The viewer's slices are pulled out, and spare ones are faded.
import ../../share/boxes { PizzaBox, Side, Slice }
import ./topping_art { Look, Piece, look_of }

// The slices run counterclockwise from the top, so the left side comes first.
pub view PizzaPicture(box: PizzaBox, shows_initials: Bool = true) {
  <svg class="pizza" viewBox="-112 -112 224 224" role="img" aria-label={box.name()}>
    <SidePicture side={box.left} start={0.0} shows_initials={shows_initials}/>
    <SidePicture side={box.right} start={180.0} shows_initials={shows_initials}/>
  </svg>
}

view SidePicture(side: Side, start: F64, shows_initials: Bool) {
  live count = side.taken.size + side.spare
  live look = look_of(side.topping)

  for i in 0..@count key i {
    slice = side.taken.get(i)
    degrees = 180.0 / F64(@count)
    turn = start + (F64(i) + 0.5) * degrees
    <g
      class="slice"
      class.spare={slice is none}
      class.mine={slice?.is_mine == true}
      transform="rotate({-turn}) translate(0 {if slice?.is_mine == true { -10 } else { -2 }})"
    >
      <title>"{slice?.name else "Spare"}: {side.topping}"</title>
      <Wedge degrees={degrees} look={@look}/>
      if shows_initials and slice is some(taken) {
        <g
          class="tag"
          transform="translate(0 -83) rotate({turn}) scale({min(1.0, degrees / 21.0)})"
        >
          <circle r="13"/>
          <text>{initials(taken.name)}</text>
        </g>
      }
    </g>
  }
}

// A slice whose tip is at the origin and whose crust is at the top.
view Wedge(degrees: F64, look: Look) {
  live half_angle = (degrees / 2.0).to_radians()
  live across = @half_angle.sin()
  live up = @half_angle.cos()
  live size = min(1.0, degrees / 42.0)

  <Sector class="crust" radius={100.0} across={@across} up={@up}/>
  <Sector class="sauce" radius={90.0} across={@across} up={@up}/>
  <Sector class="cheese" radius={86.0} across={@across} up={@up}/>
  <Piece look={look} transform="translate(0 -35) scale({@size})"/>
  <Piece look={look} transform="translate({@across * -28.0} -55) scale({@size}) rotate(100)"/>
  <Piece look={look} transform="translate({@across * 34.0} -63) scale({@size}) rotate(220)"/>
}

view Sector(radius: F64, across: F64, up: F64, ...path) {
  (x, y) = (radius * across, -radius * up)
  <path d="M0 0L{-x} {y}A{radius} {radius} 0 0 1 {x} {y}Z" .../>
}

// Someone who has one name gets its first two letters, so that Ann and Al can be told apart.
fn initials(name: Str) -> Text {
  match name.split(' ').list().filter(word => not word.is_empty()) {
    [only] => first_letters(only, 2)
    [first, .., last] => first_letters(first, 1) + first_letters(last, 1)
    else => ""
  }
}

fn first_letters(word: Str, count: Int) -> Text {
  var letters = ""
  for letter in word.chars {
    if letters.char_count() < count { letters.push_char(letter) }
  }

  letters
}

expect initials("Ann") == "An" and initials(" Éva  van Dijk") == "ÉD" and initials("X") == "X"
