// The names of locations or of services, each once, in order of first appearance.
import unicode
import ./problems { Flaw }
import ./unseen { as_it_looks }

// `positions` has each spelling that's been seen, since comparing names properly is slow.
pub type Names { pub readonly listed: List<Text>, positions: Map<Text, Size> }
  claim are_distinct(@listed)
  claim every spelling, position in @positions {
    position < @listed.size and are_same(@listed[position], as_it_looks(spelling))
  }

pub spec fn are_same(one: Str, other: Str) -> Bool {
  unicode.name_key(one) == unicode.name_key(other)
}

// No name is listed twice, even in another case.
pub spec fn are_distinct(names: [Text]) -> Bool {
  every later in 0..names.size {
    every earlier in 0..later { not are_same(names[earlier], names[later]) }
  }
}

pub spec fn are_among(some_names: [Text], all_names: [Text]) -> Bool {
  every name in some_names {
    any known in all_names { are_same(name, known) }
  }
}

pub fn Names.new() -> Names { Names { listed: [], positions: Map() } }

pub spec fn Names.has(self, spelling: Str) -> Bool {
  any known in @listed { are_same(known, as_it_looks(spelling)) }
}

pub fn Names.find(self, spelling: Str) -> Size? {
  claim (result is not none) == @has(spelling)
  claim if result is some(found) {
    found < @listed.size and are_same(@listed[found], as_it_looks(spelling))
  }

  if @positions.get(spelling) is some(position) { return position }
  key = unicode.name_key(as_it_looks(spelling))
  @listed.find_where(known => unicode.name_key(known) == key)
}

// Returns the name's position, which is at the end if it's new.
pub fn Names.enroll(edit self, spelling: Str) -> Size {
  claim result < @listed.size and are_same(@listed[result], as_it_looks(spelling))
  claim if old @has(spelling) {
    @listed == old @listed
  } else {
    @listed == old @listed + [as_it_looks(spelling)] and result == old @listed.size
  }

  if @positions.get(spelling) is some(position) { return position }
  position = @find(spelling) else @listed.size
  if position == @listed.size { @listed.push(as_it_looks(spelling)) }
  @positions[spelling] = position
  position
}

pub fn is_missing(spelling: Str) -> Bool { unicode.name_key(as_it_looks(spelling)).is_empty() }

// Fails if the name is missing, or would be one too many.
pub fn Names.check(self, spelling: Str, noun: Str, most: Size) {
  claim succeeds == (@has(spelling) or (@listed.size < most and not is_missing(spelling)))

  if @find(spelling) is not none { return }
  if is_missing(spelling) { fail Flaw { reason: "The {noun} is missing." } }
  if @listed.size >= most { fail Flaw { reason: "There can be at most {most} {noun}s." } }
}
