// The names of locations or of services, each once, in order of first appearance.
import unicode
import ./rows { Flaw }

// `positions` has each spelling that's been seen, since comparing names properly is slow.
pub type Names { pub readonly listed: List<Text>, positions: Map<Text, Size> }
  claim are_distinct(@listed)
  claim every spelling, position in @positions {
    position < @listed.size and are_same(@listed[position], as_it_looks(spelling))
  }

pub spec fn are_same(one: Str, other: Str) -> Bool {
  unicode.name_key(one) == unicode.name_key(other)
}

// No name is listed twice, even in another case.
pub spec fn are_distinct(names: [Text]) -> Bool {
  every later in 0..names.size {
    every earlier in 0..later { not are_same(names[earlier], names[later]) }
  }
}

pub fn Names.new() -> Names { Names { listed: [], positions: Map() } }

pub fn Names.find(self, spelling: Str) -> Size? {
  if @positions.get(spelling) is some(position) { return position }
  key = unicode.name_key(as_it_looks(spelling))
  @listed.find_where(known => unicode.name_key(known) == key)
}

// Returns the name's position, which is at the end if it's new.
pub fn Names.enroll(edit self, spelling: Str) -> Size {
  if @positions.get(spelling) is some(position) { return position }
  position = @find(spelling) else @listed.size
  if position == @listed.size { @listed.push(as_it_looks(spelling)) }
  @positions[spelling] = position
  position
}

pub fn is_missing(spelling: Str) -> Bool { unicode.name_key(as_it_looks(spelling)).is_empty() }

// Fails if the name is missing, or would be one too many.
pub fn Names.check(self, spelling: Str, noun: Str, most: Size) {
  if @find(spelling) is not none { return }
  if is_missing(spelling) { fail Flaw { reason: "The {noun} is missing." } }
  if @listed.size >= most { fail Flaw { reason: "There can be at most {most} {noun}s." } }
}

// Drops what can't be seen, and leaves one plain space between words.
fn as_it_looks(spelling: Str) -> Text {
  visible = unicode.split_where(spelling, unicode.is_default_ignorable).join("")
  unicode.words(visible).join(" ")
}
