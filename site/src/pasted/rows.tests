import ../testing/typing { Divider, Unseen }

type Filler = divider(Divider) | unseen(Unseen)

fn blank_text(fillers: [Filler]) -> Text {
  var text = ""
  for filler in fillers {
    match filler {
      :divider(divider) => text.add(divider.mark)
      :unseen(unseen) => if unseen.is_white_space { text.add(unseen.written) }
    }
  }

  text
}

test "separators and white space are blank, and anything else among them isn't" (
  before: List<Filler>,
  after: List<Filler>,
) {
  (start, end) = (blank_text(before), blank_text(after))
  expect is_blank("{start}{end}")
  for other in ["0", "x", "Å", "-", ":", `"`, `""`] { expect not is_blank("{start}{other}{end}") }
}
