// The page can still be used with the longest names that are allowed. These tests need Chromium.
import test_tabs { css }
import server/scenarios
import ./club { bring, organizer, start_order }
import ./main { play }

with scenarios, test_tabs

test "a guest's long name leaves their buttons on a phone's screen" {
  set_time_limit(2m)
  play(() => {
    (olga, name) = (organizer(), "bartholomew.featherstonehaugh@students.example.com")
    id = start_order(olga)
    bring(olga, id, name, 2, ["Ham"])
    tab = olga.open_tab("/orders/{id}")
    tab.resize(390, 800)
    button = tab.bounding_box("Remove {name}")
    expect button.x + button.width <= 390.0
  })
}
