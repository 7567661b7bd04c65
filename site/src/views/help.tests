import test_tabs { css, open_tab }
import ../testing/steps { enter, open_with, own_target_field }

test "the example can be copied, and has the figures that README.md gives" with test_tabs {
  set_time_limit(2m)
  help = open_tab("/")
  help.click("How it works")
  var copies = List<Text>()
  for number in 1..=2 {
    help.press_in(css(".examples > :nth-child({number}) button"), "enter")
    copies.push(help.copied() else "")
  }

  tab = open_with(copies[0], windows: copies[1])
  expect tab.texts(css(".services tbody tr > :nth-child(2), .headline strong"))
    == ["80.000%", "70.000%", "44.000%"]

  expect help.is_visible("A service's own target")
  for service in ["api", "web"] { enter(tab, own_target_field(service), "75") }

  expect tab.texts(css(".services .badge")) == ["Meets 75%", "Misses 75%"]
}
