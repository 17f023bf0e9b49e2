import ./evidence { Witness }
import ./index { Index }
import ./loading
import ./lookup { Lookup }
import ./machine { Machine }

// Each block is a tag and a word, and they start at 0x1000. The survey only sees the first.
fn census_of(rows: [(Int, Int)]) -> (Census, Shape, Counted) {
  lines = List.filled_by(rows.size, i => "{0x1000 + 8 * i} 1: {rows[i].0} {rows[i].1}\n")
  segments = loading.parse("roots\n{lines.join("")}end").segments
  var shapes = Shapes.new(), lookup = Lookup.new(), census = Census.new()
  shapes.survey(loading.parse("roots\n{lines[0]}end").segments, 1)
  lookup.resolve(Index.of(segments), Machine {}, segments[0].words)
  observed = Observed {
    snapshot: 0,
    first_block: 0,
    segment: segments[0],
    aims: lookup.aims,
    memories: proof_only([]),
  }

  counted = census.count(shapes, observed)
  (census, shapes.list[1], counted)
}

test "a field's counts go past what a byte holds, and its witness is the first" {
  count = each(254, 255, 256, 600)
  (census, _, _) = census_of(List.filled_by(count, i => (0, if i < 250 { 0x1000 } else { i })))
  var seen = [Evidence {}; 2]
  census.add_fields(1, edit seen, proof_only([]), proof_only(Shapes.new()))
  expect seen[0].tally.nulls() == count
  expect seen[1].tally.starts() == 250 and seen[1].tally.invalid() == count - 250
  expect seen[1].witness == Witness { snapshot: 0, block: 250, offset: 1, value: 250 }
}

test "a column has a case for each of 64 tags, and is given up at the 65th" {
  (values, step) = (each(64, 65), each(1, 64, 1_000_003))
  (census, shape, counted) = census_of(List.filled_by(2 * values, i => (step * (i % values), i)))
  var groups = Map<u32, Evidence>()
  expect census.add_cases(shape, 1, 0, edit groups, proof_only([]), proof_only(Shapes.new()))
    == (values == 64)
  if values == 64 {
    expect groups.size == 64 and groups.all((_, group) => group.tally.total() == 2)
    expect groups[u32(5 * step)].witness == Witness { snapshot: 0, block: 5, offset: 1, value: 5 }
    expect census.slots_with(shape.columns[0], [u32(5 * step)]) == u64(1) << Int(counted.tags[10])
  }
}

test "a column has room for 64 tags that all have the same hash" {
  tags = List.filled_by(8000, i => i).filter(tag => home_of(u32(tag)) == 0).first_items(64)
  (census, shape, _) = census_of(tags.map(tag => (tag, 7)))
  var groups = Map<u32, Evidence>()
  expect census.add_cases(shape, 1, 0, edit groups, proof_only([]), proof_only(Shapes.new()))
  expect groups.size == 64
}
