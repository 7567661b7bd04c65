// Which of the services are reported on.

// The positions of the wanted services. If none is wanted, or one isn't there, that's all of them.
pub fn positions(names: [Text?], wanted: [Text?]) -> List<Int> {
  spec is_possible = wanted.size > 0 and every name in wanted { names.has(name) }
  claim every position: Int {
    result.has(position)
      == (0 <= position < names.size and (wanted.has(names[position]) or not is_possible))
  }

  claim every i in 1..result.size { result[i - 1] < result[i] }
  claim result.size > 0 or names.size == 0

  takes_all = wanted.is_empty() or wanted.any(name => not names.has(name))
  var found = List<Int>()
  for position, name in names {
    if takes_all or wanted.has(name) { found.push(position) }
  }

  found
}

expect positions(["api", "web", "db"], ["db", "api"]) == [0, 2]
expect positions(["api", "web"], []) == [0, 1]
expect positions(["api", "web"], ["web", "db"]) == [0, 1]
