// Follows "Try it" in README.md, step by step. Change the two together.
import test_tabs { css, open_tab }
import server/scenarios
import ./main { play }

with scenarios, test_tabs

test "one person can follow the README from signing in to a closed order" {
  set_time_limit(2m)
  play(() => {
    tab = open_tab("/")
    tab.type("Email", "admin@example.com")
    tab.type("Password", "a-password")
    tab.click("Sign in")

    tab.click("Start an order")
    tab.type("Occasion", "Game night")
    for topping in ["+ Ham", "+ Olive", "+ Mushroom"] { tab.click(topping) }
    tab.click("Open it to the club")

    tab.type("Slices", "5")
    tab.click("Ham")
    tab.click("Count me in")

    guests: List<(Text, Int, List<Text>)> = [
      ("Bo", 3, ["Ham", "Olive"]),
      ("Cy", 2, ["Olive"]),
      ("Dee", 1, ["Mushroom"]),
    ]
    for (name, slices, toppings) in guests {
      tab.click("Add a guest")
      tab.type("Their name", name)
      tab.type(css("dialog .stepper input"), "{slices}")
      for topping in toppings { tab.click(css("dialog .ticks label", text: topping)) }
      tab.click("Save guest")
    }

    tab.click("Close the order")
    tab.click("Close it")
    tab.click("Copy as text")
    expect tab.copied() == """
      2 pizzas, 8 slices to a pizza:
      1 × Whole Ham (Box 1)
      1 × Half Olive, half Mushroom (Box 2)
      Please number the boxes.
      """

    tab.click("Boxes")
    expect tab.texts(css(".box h3")) == ["Box 1 Whole Ham", "Box 2 Half Olive, half Mushroom"]
    expect tab.texts(css(".tallies"))
      == ["Admin 5 Bo 1 Spare 2", "Olive Cy 2 Bo 2", "Mushroom Dee 1 Spare 3"]
  })
}
