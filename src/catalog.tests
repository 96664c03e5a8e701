import ./worlds { base }

// Lines at these offsets, in hertz, as the catalog's reader would leave them.
fn lines_at(offsets: [Int]) -> List<Line> {
  offsets.sorted().map(offset => Line { frequency: base + offset, strength: 1.0 })
}

fn multiplets(offsets: [Int], spacing: Spacing) -> List<Size> {
  var lines = lines_at(offsets)
  join_components(edit lines, spacing)
  lines.filter_map(line => line.multiplet)
}

test "lines are joined up to the spacing, and by a chain of such steps" {
  expect multiplets([0, 50, 101, 200, 250, 300], 50) == [0, 0, 2, 3, 3, 3]
  expect multiplets([], 50) == []
}

test "a spacing of zero joins only lines at the same frequency" {
  expect multiplets([0, 0, 1, 2, 2], 0) == [0, 0, 2, 3, 3]
}

test "with no spacing, not even lines at the same frequency are joined" {
  var lines = lines_at([0, 0])
  join_components(edit lines, none)
  expect not lines[0].is_part_of(lines[1].multiplet)
}
