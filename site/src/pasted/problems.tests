import ./checks

test "a message quotes up to 40 bytes of a cell" {
  forty = "x".repeat(40)
  for (cell, quotation) in [(forty, forty), ("{forty}x", "{forty}…")] {
    expect checks.read("2026-03-09 14:00,Oslo,{cell}").problems.map(it => it.reason)
      == ["“{quotation}” isn't a result like up, down or 503."]
  }
}
