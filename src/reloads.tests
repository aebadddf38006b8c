// What an organizer has entered is still there when they come back to it.
import test_tabs { css }
import server/scenarios
import ./club { organizer }
import ./main { play }
import ./organizing

with scenarios, test_tabs

test "the toppings of a new order outlast a reload" {
  play(() => {
    olga = organizer()
    tab = olga.open_tab("/new-order")
    tab.type("Toppings on offer", "Fig, Nduja,")
    tab.reload()
    expect tab.count(css(".chip")) == 2
    tab.type("Occasion", "Quiz night")
    tab.click("Open it to the club")
    expect olga.send(Server.organizing.last_setup())?.toppings == ["Fig", "Nduja"]
  })
}
