import ../testing/reading { locations_in, outline }
import ../testing/typing { Unseen, unseen_text }
import ./checks

test "one location spelled two ways is still one, and its checks are sorted" {
  expect outline("1970-01-01 00:02,Århus,200\n1970-01-01 00:01,århus,0") == "Århus 60x 120+"
}

test "a name that was copied from a web page is the same location" {
  text = "1970-01-01 00:01,New York,down\n1970-01-01 00:02,New\u{a0}York,down"
  expect outline(text) == "New York 60x 120x"
}

test "names that differ only in spacing or in what can't be seen are one location" (
  unseen: List<Unseen>,
) {
  extra = unseen_text(unseen)
  names: List<Text> = ["{extra}New {extra}York{extra}", "new york", "Newark"]
  found = checks.read(names.map(name => "1970-01-01,{name},up").join("\n"))
  expect locations_in(found).map(it => "{it.name} {it.probes.size}") == ["New York 2", "Newark 1"]
}
