import test_tabs
import server/scenarios
import ./main { play }
import ./people { invited }

test "a new club has no orders, and a sign-out clears every tab" with scenarios, test_tabs {
  play(() => {
    (ann, _) = invited("Ann")
    tab = ann.open_tab("/")
    expect tab.is_visible("No order is open right now.")
    ann.open_tab("/").click("Sign out")
    expect tab.is_visible("Sign in") and not tab.is_visible("No order is open right now.")
  })
}
