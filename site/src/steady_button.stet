// A button for cash or slices, which refuses a press that may have been meant for another.
import browser
import calls
import page { Rect }

const time_to_notice = 1s
const too_soon = "That button had only just appeared there, so nothing was done. Look again."

// In a form, it's a submit button. Its screen has to run `watch_buttons`.
pub view SteadyButton(label: Text, children: view(), on.press, ...button) {
  live is_new = take_over.running_for(label)
  var was_new_at_press = false

  <button
    aria-label={label}
    // Without this, the page would drop the second half of a double tap and not say so.
    data-allow-double-press={if @is_new { "" }}
    on.pointerdown={@was_new_at_press = @is_new}
    on.keydown={if not event.repeat { @was_new_at_press = @is_new }}
    on.click={
      is_early = @is_new or @was_new_at_press
      @was_new_at_press = false
      if is_early {
        event.prevent_default()
        fail calls.invalid(too_soon)
      }
      await on.press()
    }
    ...
  >
    children()
  </button>
}

// This runs while the button with that label is new to another's place.
action take_over(label: Text) {
  restart if running for label

  await sleep(time_to_notice)
}

// ## Where the buttons are
// This goes by what's drawn, so it doesn't matter what moved them.

// A button is known by its label, so one that says something new counts as another.
data Place { label: Text, box: Rect, is_in_dialog: Bool }

// Closing a dialog uncovers the page's buttons, but what moves beneath it doesn't affect its own.
fn Place.replaces(self, other: Place) -> Bool {
  @label != other.label and @box.overlaps(other.box) and (other.is_in_dialog or not @is_in_dialog)
}

var places: List<Place> = []

// A place on the page may be left in one draw, and taken in a later one.
var vacant: List<(Place, MonotonicTime)> = []

// Follows every button for as long as the calling task lasts.
pub fn watch_buttons() {
  @places = measure()
  MutationObserver(_ => note_moves())
    .observe(document, child_list: true, character_data: true, attributes: true, subtree: true)

  // These move the buttons too, but as the person expects.
  window.on_scroll(_ => @places = measure(), capture: true)
  window.on_resize(_ => @places = measure())
  window.on_animationend(_ => @places = measure())
  window.on_transitionend(_ => @places = measure())
}

fn note_moves() {
  (drawn, now) = (measure(), Clock.monotonic())
  left = @vacant.filter(((_, at)) => now - at < time_to_notice)
    + @places.filter(place => not drawn.has(place)).map(place => (place, now))
  for place in drawn {
    if left.any(((other, _)) => place.replaces(other)) { take_over(place.label) }
  }

  @vacant = left.filter(((other, _)) => {
    not other.is_in_dialog and not drawn.any(place => place.box.overlaps(other.box))
  })

  @places = drawn
}

// This leaves out the notices, whose buttons come and go with each refusal.
fn measure() -> List<Place> {
  document.query_selector_all("main :is(button, .button)").map(button => {
    box = button.get_bounding_client_rect()
    Place {
      label: button.get_attribute("aria-label") else button.text_content,
      box: Rect { x: box.x, y: box.y, width: box.width, height: box.height },
      is_in_dialog: button.closest("dialog") is not none,
    }
  })
}
