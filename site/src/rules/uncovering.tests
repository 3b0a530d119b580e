import ./cloth { Cloth }
import ./cuts { cuts_for }
import ./helpers { at, box, channel, design_of, stroke }
import ./shape { Shape }
import ./tangles { sized_tangle }

// Each pair is written as the shapes' ids and the layers, counted from 1.
fn pairs(shapes: [Shape]) -> List<Text> {
  cuts = cuts_for(design_of(shapes))
  cuts.flat_map(upper => {
    cuts.filter(lower => uncovers(upper, lower)).map(lower => {
      "{upper.shape}.{upper.layer + 1} over {lower.shape}.{lower.layer + 1}"
    })
  })
}

test "a shape's cuts lie over its own deeper ones, though their edges are the same" {
  expect pairs([box(20, 20, 40, 40, 3), box(60, 20, 80, 40, 2)])
    == ["1.1 over 1.2", "1.1 over 1.3", "2.1 over 2.2", "1.2 over 1.3"]
}

test "a cut lies under another shape's where the two run together" {
  expect pairs([box(20, 40, 60, 80, 2), box(50, 20, 90, 60, 1)]) == ["2.1 over 1.2"]
}

test "a ring isn't over what's on its island" {
  ring = box(20, 20, 80, 80, 0, channels: [channel(4, 1)])
  expect pairs([ring, box(40, 40, 60, 60, 2)]) == ["2.1 over 2.2"]
}

test "one copy is enough to put a cut under another" {
  row = Shape { ..stroke([at(30, 60)], 10, 2), repeats: 3, spacing: 3000 }
  expect pairs([row, box(85, 20, 95, 58, 1)]) == ["1.1 over 1.2", "2.1 over 1.2"]
}

test "an opening that only touches a corner, or is a hair away, isn't over it" {
  other = each(box(40, 20, 60, 40, 1), box(20, 60, 40, 80, 1), box(80.15, 40, 100, 60, 1))
  found = pairs([box(60, 40, 80, 60, 2), other])
  expect found == ["1.1 over 1.2"]
}

test "a cut is over another just if its opening has some of the other's line" (seed: u32) {
  set_time_limit(180s)
  cuts = cuts_for(sized_tangle(seed))
  for upper in cuts {
    cloth = Cloth { holes: upper.edges.map(edge => edge.fold) }
    for lower in cuts {
      if lower.layer <= upper.layer { continue }
      line = lower.edges.flat_map(edge => edge.cutting_line)
      expect uncovers(upper, lower) == line.any(point => not cloth.covers(point))
    }
  }
}

test "each cut is under another in every layer above it" (seed: u32) {
  set_time_limit(180s)
  cuts = cuts_for(sized_tangle(seed))
  for lower in cuts {
    for layer in 0..lower.layer {
      expect cuts.any(upper => upper.layer == layer and uncovers(upper, lower))
    }
  }
}
