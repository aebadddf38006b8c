// A press never counts on a button that has only just taken another's place. These need Chromium.
import test_tabs { BoundingBox, BrowserTab, css, role }
import server/scenarios { TestClient, wait }
import ../share/menu { Topping }
import ./club {
  ask, billed_night, bring, close_order, closed_night, dee_comes_late, member, organizer, put_back,
  removal, rename, set_bill, start_order, take_slice,
}
import ./main { play }
import ./orders { OrderPage }
import ./payments { Collection }

with scenarios, test_tabs

type Pointer = mouse | finger

// Presses the middle of that place, whatever is there by now.
fn press(tab: BrowserTab, place: BoundingBox, pointer: Pointer) {
  whole = tab.bounding_box(css("html"))
  (x, y) = (place.x + place.width / 2.0 - whole.x, place.y + place.height / 2.0 - whole.y)
  match pointer {
    :mouse => {
      tab.point_at(css("html"), x, y)
      tab.pointer_down()
      tab.pointer_up()
    }
    :finger => {
      tab.finger_down(css("html"), x, y)
      tab.finger_up()
    }
  }
}

fn says_nothing_was_done(tab: BrowserTab) -> Bool {
  tab.texts(role(:alert)).any(text => text.contains("nothing was done"))
}

fn wait_until_gone(tab: BrowserTab, button: Str) {
  for _ in 0..300 {
    if not tab.is_visible(button) { return }
    wait(10ms)
  }

  panic("{button} is still there")
}

const collect_from_ann = "Collect 17.00: ann@example.com"
const collect_from_bo = "Collect 11.00: bo@example.com"

test "a click on its way to Bo's Collect doesn't mark Cy as paid when the rows move" {
  set_time_limit(2m)
  play(() => {
    (night, pat) = (billed_night(), organizer("Pat"))
    tab = night.olga.open_tab("{night.path()}?show=payments")
    bos = tab.bounding_box(collect_from_bo)
    pat.send(Server.payments.settle(night.seen("Ann")))
    wait_until_gone(tab, collect_from_ann)
    wait(each(200ms, 800ms))
    press(tab, bos, :mouse)
    expect night.owed() == [0.00, 11.00, 8.00] and says_nothing_was_done(tab)
  })
}

test "tapping Collect again on a slow network doesn't mark the next member as paid" {
  set_time_limit(2m)
  play(() => {
    night = billed_night()
    tab = night.olga.open_tab("{night.path()}?show=payments")
    tab.resize(390, 1000)
    wait(2s)
    anns = tab.bounding_box(collect_from_ann)

    // It takes 0.4 s to save, and as long again to fetch the rows.
    tab.set_network(:late_request(800ms))
    press(tab, anns, :finger)
    wait(900ms)
    press(tab, anns, :finger)
    expect night.owed() == [0.00, 11.00, 8.00] and says_nothing_was_done(tab)
    expect tab.texts(css(".payments dd")) == ["19.00", "0.00"]

    for button in [collect_from_bo, "Collect 8.00: cy@example.com"] {
      wait(2s)
      tab.tap(button)
    }

    expect tab.texts(css(".payments dd")) == ["0.00", "0.00"]
  })
}

// The next member's button moves up to where the first tap was.
test "a double tap on a phone collects from one member" {
  set_time_limit(2m)
  play(() => {
    night = billed_night()
    tab = night.olga.open_tab("{night.path()}?show=payments")
    tab.resize(390, 800)
    button = tab.bounding_box(collect_from_ann)
    expect button.x + button.width <= 390.0 and button.y + button.height <= 700.0
    tab.double_click(collect_from_ann)
    expect night.owed() == [0.00, 11.00, 8.00]
  })
}

const take_ham = "Take one Ham from box 1"
const take_olive = "Take one Olive from box 2"

fn held(tab: BrowserTab) -> List<Text> { tab.texts(css(".my-slices ul:last-child li > span")) }

test "a click for the ham that someone has just taken doesn't take an olive" {
  set_time_limit(2m)
  play(() => {
    night = closed_night()
    dee = dee_comes_late(night)
    (tab, eve) = (dee.open_tab(night.path()), member("Eve"))
    hams = tab.bounding_box(take_ham)
    take_slice(eve, night.id, 1, "Ham")
    wait_until_gone(tab, take_ham)
    wait(200ms)
    press(tab, hams, :mouse)
    expect held(tab) == ["Box 1 1 × Ham", "Box 2 2 × Olive"] and says_nothing_was_done(tab)
    wait(2s)
    tab.click(take_olive)
    expect tab.is_visible("Find your 4 slices")
  })
}

test "tapping again for the last ham on a slow network doesn't take an olive too" {
  set_time_limit(2m)
  play(() => {
    night = closed_night()
    dee = dee_comes_late(night)
    tab = dee.open_tab(night.path())
    tab.resize(390, 800)
    wait(2s)
    hams = tab.bounding_box(take_ham)
    tab.set_network(:late_request(1200ms))
    press(tab, hams, :finger)
    wait_until_gone(tab, take_ham)
    wait(50ms)
    press(tab, hams, :finger)
    expect held(tab) == ["Box 1 2 × Ham", "Box 2 2 × Olive"] and says_nothing_was_done(tab)
  })
}

// The olive's button moves up to where the first tap was.
test "a double tap for a topping's last slice takes nothing else" {
  set_time_limit(2m)
  play(() => {
    night = closed_night()
    take_slice(night.olga, night.id, 1, "Ham")
    tab = member("Dee").open_tab(night.path())
    tab.resize(390, 800)
    tab.double_click(take_ham)
    expect tab.texts(css(".tally.mine")) == ["Dee 1"]
  })
}

// ## However the buttons come to move

data Button { label: Text, place: BoundingBox }

// The buttons that save cash, a slice or an answer, and where they are.
fn buttons(tab: BrowserTab) -> List<Button> {
  kinds = ["Collect", "Hand back", "Record a", "Take one", "Put one back", "Count me in"]
  tab.screen()
    .split('[')
    .list()
    .map(piece => Text(piece.cut(']').0))
    .filter(label => kinds.any(kind => label.starts_with(kind)) and not label.ends_with("disabled"))
    .map(label => Button { label, place: tab.bounding_box(label) })
}

fn in_others_places(tab: BrowserTab, before: [Button]) -> List<Button> {
  buttons(tab).filter(button => {
    before.any(was => was.label != button.label and was.place.overlaps(button.place))
  })
}

fn saved(olga: TestClient, id: Str) -> (OrderPage, Collection) {
  (olga.send(Server.orders.one(id)), olga.send(Server.payments.list(id)))
}

type Hand = mouse | finger | keyboard

fn press_with(hand: Hand, tab: BrowserTab, button: Button) {
  match hand {
    :mouse => tab.click(button.label)
    :finger => tab.tap(button.label)
    :keyboard => tab.press_in(button.label, "enter")
  }
}

// Each button that the change puts in another's place saves nothing for a second, and says so.
// After that it works, though one for a member whose share has changed is stopped once more.
fn check_presses(
  olga: TestClient,
  order_id: Str,
  tab: BrowserTab,
  hand: Hand,
  change: fn(),
  is_same_member: Bool = false,
) {
  wait(2s)
  before = buttons(tab)
  change()
  for _ in 0..100 {
    if not in_others_places(tab, before).is_empty() { break }
    wait(20ms)
  }

  usurpers = in_others_places(tab, before)
  expect not usurpers.is_empty()

  as_it_was = saved(olga, order_id)
  for pause in [50ms, 750ms] {
    wait(pause)
    for button in usurpers {
      press_with(hand, tab, button)
      expect saved(olga, order_id) == as_it_was
      expect says_nothing_was_done(tab)
    }
  }

  wait(300ms)
  if is_same_member {
    press_with(hand, tab, usurpers[0])
    expect saved(olga, order_id) == as_it_was and tab.has_text(role(:alert), "this has changed")
    wait(1s)
  }

  press_with(hand, tab, usurpers[0])
  expect saved(olga, order_id) != as_it_was
}

type CashChange =
  | another_is_settled
  | entry_is_removed
  | member_is_renamed
  | name_grows_taller
  | own_tap_is_saved

test "whatever moves a Collect or a Hand back to another's place, it waits a second" {
  set_time_limit(5m)
  play(() => {
    (night, change) = (billed_night(), each(CashChange.all))
    night.record("Cy", :payment, 10.00)
    if change is :entry_is_removed { night.settle("Ann") }
    tab = night.olga.open_tab("{night.path()}?show=payments")
    tab.resize(320, 1400)
    check_presses(night.olga, night.id, tab, each(Hand.all), () => match change {
      :another_is_settled => night.settle("Ann")
      :entry_is_removed => night.olga.send(removal(night.olga, night.id, "Ann"))
      :member_is_renamed => rename(night.ann, "Ann", "Zoe")
      :name_grows_taller => rename(night.ann, "Ann", "A{"W".repeat(99)}")
      :own_tap_is_saved => tab.tap(collect_from_ann)
    })
  })
}

type SliceChange =
  | topping_runs_out
  | topping_comes_back
  | own_last_one_is_taken
  | own_last_one_is_put_back

test "whatever moves a Take one or a Put one back to another's place, it waits a second" {
  set_time_limit(5m)
  play(() => {
    night = closed_night()
    (dee, eve, change) = (dee_comes_late(night), member("Eve"), each(SliceChange.all))
    if change is :topping_comes_back { take_slice(eve, night.id, 1, "Ham") }
    tab = dee.open_tab(night.path())
    tab.resize(390, 1400)
    check_presses(night.olga, night.id, tab, each(Hand.all), () => match change {
      :topping_runs_out => take_slice(eve, night.id, 1, "Ham")
      :topping_comes_back => put_back(eve, night.id, 1, "Ham")
      :own_last_one_is_taken => tab.tap(take_ham)
      :own_last_one_is_put_back => tab.tap("Put one back: Ham, box 1")
    })
  })
}

test "a Hand back waits a second when it replaces the same member's Collect" {
  set_time_limit(2m)
  play(() => {
    night = billed_night()
    night.record("Ann", :payment, 15.00)
    for name in ["Bo", "Cy"] { night.settle(name) }
    tab = night.olga.open_tab("{night.path()}?show=payments")
    check_presses(
      night.olga,
      night.id,
      tab,
      each(Hand.all),
      () => night.record("Ann", :payment, 5.00),
      is_same_member: true,
    )
  })
}

test "a Collect waits a second when a search brings it to another's place" {
  set_time_limit(2m)
  play(() => {
    olga = organizer()
    id = start_order(olga)
    for n in 10..=20 { ask(member("m{n}"), id, 1, ["Ham"]) }
    close_order(olga, id)
    set_bill(olga, id, 22.00, 0.00)
    tab = olga.open_tab("/orders/{id}?show=payments")
    check_presses(olga, id, tab, :mouse, () => tab.type("Find someone", "m15@"))
  })
}

test "a Collect waits a second when a slow dialog closes over it" {
  set_time_limit(2m)
  play(() => {
    night = billed_night()
    tab = night.olga.open_tab("{night.path()}?show=payments")
    tab.resize(768, 700)

    // This puts Ann's button beneath the dialog's.
    tab.scroll_by(css("h1"), 0.0, 135.0)
    tab.click("Entries: bo@example.com")
    tab.type("Amount", "1")
    tab.set_network(:late_request(800ms))
    check_presses(night.olga, night.id, tab, :finger, () => tab.tap("Record a payment"))
  })
}

test "Record a refund waits a second when it takes the place of Record a payment" {
  set_time_limit(2m)
  play(() => {
    night = billed_night()
    night.record("Ann", :payment, 15.00)
    tab = night.olga.open_tab("{night.path()}?show=payments")
    tab.resize(320, 700)
    tab.click("Entries: ann@example.com")
    tab.type("Amount", "2.00")
    check_presses(
      night.olga,
      night.id,
      tab,
      each(Hand.all),
      () => set_bill(night.olga, night.id, 20.00, 6.00),
    )
  })
}

test "a Take one waits a second when the order closes on someone who is answering" {
  set_time_limit(2m)
  play(() => {
    (olga, toppings) = (organizer(), List.filled_by(8, n => Topping("Topping {n}")))
    id = start_order(olga, toppings)
    for topping in toppings { bring(olga, id, "Gus", 1, [topping]) }
    tab = member("Dee").open_tab("/orders/{id}")
    tab.resize(390, 1400)
    check_presses(olga, id, tab, :finger, () => close_order(olga, id))
  })
}

// The browser scrolls back as the page gets shorter, which moves the buttons above the change.
test "a Take one waits a second when the foot of the page pulls it to another's place" {
  set_time_limit(2m)
  play(() => {
    night = closed_night()
    dee = dee_comes_late(night)
    tab = dee.open_tab("{night.path()}?show=ticket")
    tab.resize(390, 700)
    tab.scroll_by(css("h1"), 0.0, 2000.0)
    hams = tab.bounding_box(take_ham)
    check_presses(night.olga, night.id, tab, :mouse, () => put_back(dee, night.id, 1, "Ham"))
    expect tab.bounding_box(take_ham).y > hams.y
  })
}

test "a press that begins too soon doesn't count, however long it's held" {
  set_time_limit(2m)
  play(() => {
    night = billed_night()
    tab = night.olga.open_tab("{night.path()}?show=payments")
    night.settle("Ann")
    wait_until_gone(tab, collect_from_ann)
    wait(800ms)
    tab.hover(collect_from_bo)
    tab.pointer_down()
    wait(1s)
    tab.pointer_up()
    expect night.owed() == [0.00, 11.00, 8.00] and says_nothing_was_done(tab)
  })
}

// ## Buttons that keep their places

test "a button that's above a change, or that has been scrolled to, works at once" {
  set_time_limit(2m)
  play(() => {
    night = billed_night()
    tab = night.olga.open_tab("{night.path()}?show=payments")
    tab.resize(390, 700)
    pitch = tab.bounding_box(collect_from_bo).y - tab.bounding_box(collect_from_ann).y
    tab.scroll_by(css("h1"), 0.0, pitch)
    night.settle("Cy")
    wait_until_gone(tab, "Collect 8.00: cy@example.com")
    tab.tap(collect_from_bo)
    expect night.owed() == [17.00, 0.00, 0.00]
  })
}

test "a second tap on the same Take one is a slip within half a second, and counts after that" {
  set_time_limit(2m)
  play(() => {
    night = closed_night()
    dee = dee_comes_late(night)
    tab = dee.open_tab(night.path())
    (pause, olives) = each((100ms, 3), (600ms, 4))
    tab.tap(take_olive)
    wait(pause)
    tab.tap(take_olive)
    expect held(tab) == ["Box 1 1 × Ham", "Box 2 {olives} × Olive"]
  })
}
