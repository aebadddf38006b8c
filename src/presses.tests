// A press never counts on a button that has only just taken another's place. These need Chromium.
import test_tabs { BoundingBox, BrowserTab, css, role }
import server/scenarios { TestClient, becomes_true, wait }
import ./club { Night, billed_night, busy_night, close_order, member, organizer, take_slice }
import ./main { play }
import ./orders
import ./payments

with scenarios, test_tabs

type Hand = mouse | finger

// Presses the middle of that place, whatever is there by now.
fn press(tab: BrowserTab, place: BoundingBox, hand: Hand) {
  whole = tab.bounding_box(css("html"))
  (x, y) = (place.x + place.width / 2.0 - whole.x, place.y + place.height / 2.0 - whole.y)
  match hand {
    :mouse => {
      tab.point_at(css("html"), x, y)
      tab.pointer_down()
      tab.pointer_up()
    }
    :finger => {
      tab.finger_down(css("html"), x, y)
      tab.finger_up()
    }
  }
}

fn says_nothing_was_done(tab: BrowserTab) -> Bool {
  tab.texts(role(:alert)).any(text => text.contains("nothing was done"))
}

fn wait_until_gone(tab: BrowserTab, button: Str) {
  for _ in 0..300 {
    if not tab.is_visible(button) { return }
    wait(10ms)
  }

  panic("{button} is still there")
}

const collect_from_ann = "Collect 17.00: ann@example.com"
const collect_from_bo = "Collect 11.00: bo@example.com"

test "a click on its way to Bo's Collect doesn't mark Cy as paid when the rows move" {
  set_time_limit(2m)
  play(() => {
    (night, pat) = (billed_night(), organizer("Pat"))
    tab = night.olga.open_tab("{night.path()}?show=payments")
    bos = tab.bounding_box(collect_from_bo)
    pat.send(Server.payments.settle(night.seen("Ann")))
    wait_until_gone(tab, collect_from_ann)
    wait(each(200ms, 800ms))
    press(tab, bos, :mouse)
    expect night.owed() == [0.00, 11.00, 8.00] and says_nothing_was_done(tab)
  })
}

test "tapping Collect again on a slow network doesn't mark the next member as paid" {
  set_time_limit(2m)
  play(() => {
    night = billed_night()
    tab = night.olga.open_tab("{night.path()}?show=payments")
    tab.resize(390, 1000)
    wait(2s)
    anns = tab.bounding_box(collect_from_ann)

    // It takes 0.4 s to save, and as long again to fetch the rows.
    tab.set_network(:late_request(800ms))
    press(tab, anns, :finger)
    wait(900ms)
    press(tab, anns, :finger)
    expect night.owed() == [0.00, 11.00, 8.00] and says_nothing_was_done(tab)
    expect tab.texts(css(".payments dd")) == ["19.00", "0.00"]

    for button in [collect_from_bo, "Collect 8.00: cy@example.com"] {
      wait(2s)
      tab.tap(button)
    }

    expect tab.texts(css(".payments dd")) == ["0.00", "0.00"]
  })
}

const take_ham = "Take one Ham from box 1"
const take_olive = "Take one Olive from box 2"

// Dee holds one ham and two olive, which leaves one ham and two olive spare.
fn dee_comes_late() -> (Night, TestClient) {
  (night, dee) = (busy_night(), member("Dee"))
  close_order(night.olga, night.id)
  take_slice(dee, night.id, 1, "Ham")
  for _ in 0..2 { take_slice(dee, night.id, 2, "Olive") }
  (night, dee)
}

fn held(tab: BrowserTab) -> List<Text> { tab.texts(css(".my-slices ul:last-child li > span")) }

test "a click for the ham that someone has just taken doesn't take an olive" {
  set_time_limit(2m)
  play(() => {
    (night, dee) = dee_comes_late()
    (tab, eve) = (dee.open_tab(night.path()), member("Eve"))
    hams = tab.bounding_box(take_ham)
    take_slice(eve, night.id, 1, "Ham")
    wait_until_gone(tab, take_ham)
    wait(200ms)
    press(tab, hams, :mouse)
    expect held(tab) == ["Box 1 1 × Ham", "Box 2 2 × Olive"] and says_nothing_was_done(tab)
    wait(2s)
    tab.click(take_olive)
    expect tab.is_visible("Find your 4 slices")
  })
}

test "tapping again for the last ham on a slow network doesn't take an olive too" {
  set_time_limit(2m)
  play(() => {
    (night, dee) = dee_comes_late()
    tab = dee.open_tab(night.path())
    tab.resize(390, 800)
    wait(2s)
    hams = tab.bounding_box(take_ham)
    tab.set_network(:late_request(1200ms))
    press(tab, hams, :finger)
    wait_until_gone(tab, take_ham)
    wait(50ms)
    press(tab, hams, :finger)
    expect held(tab) == ["Box 1 2 × Ham", "Box 2 2 × Olive"] and says_nothing_was_done(tab)
  })
}
