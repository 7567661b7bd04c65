import ./testing/dates { at, during }

expect Grain.month.cell_at(at("2028-02-29 23:59:59")) == during("2028-02-01", "2028-03-01")
expect Grain.quarter.cell_at(at("2026-12-31")) == during("2026-10-01", "2027-01-01")
expect Grain.hour.cell_at(-1) == Span { from: -3600, to: 0 }

expect step(during("2026-01-01", "2026-02-01"), 1) == during("2026-02-01", "2026-03-01")
expect step(during("2026-01-01", "2026-04-01"), -1) == during("2025-10-01", "2026-01-01")
expect step(during("2026-01-30", "2026-02-01"), 1) == during("2026-02-01", "2026-02-03")

test "cells meet edge to edge, and reach just past both ends" (grain: Grain, from: u32, size: u8) {
  span = Span { from, to: Int(from) + Int(size) * grain.seconds / 10 + 1 }
  cells = grain.cells(span)
  expect cells[0].has(span.from) and cells[cells.size - 1].has(span.to - 1)
  for i in 1..cells.size { expect cells[i - 1].to == cells[i].from }
}
