import ./cuts { cuts_for }
import ./design { Design }
import ./drawing { Brink, Drawing, Outline, Spot, spot_at }
import ./geometry { Loop }
import ./helpers { at, design_of, outline }
import ./pattern { edge_at }
import ./tangles { sized_tangle, tangle }

// Spots all the way round a loop, at most 0.1 mm apart.
fn along(points: Loop) -> List<Spot> {
  List
    .filled_by(points.size, i => {
      (from, to) = (spot_at(points[i]), spot_at(points[(i + 1) % points.size]))
      count = 1 + (from.distance(to) / 10.0).to_int_clamped()
      List.filled_by(count, n => from.mixed(to, F64(n) / F64(count)))
    })
    .flatten()
}

// Where an edge is over 0.05 mm into cloth that she means to keep, as it's cut or half folded.
fn strays(design: Design) -> List<(Int, Point)> {
  drawing = Drawing(design.shapes, design.panel)
  outlines = List.filled_by(design.base(), layer => drawing.outline(layer))
  var found = List<(Int, Point)>()
  for cut in cuts_for(design) {
    for spot in cut.edges.flat_map(edge => along(edge_at(edge, 0)) + along(edge_at(edge, 50))) {
      if drawing.has_cloth(cut.layer, spot)
          and outlines[cut.layer].near(spot, 5.0).is_empty()
          and not drawing.is_crumb(cut.layer, spot) {
        found.push((cut.layer, spot.point()))
      }
    }
  }

  found
}

test "the scissors stay out of the cloth beside a sharp tip" {
  spike = outline([at(20, 100), at(120, 97.3), at(120, 102.7)], 1)
  expect strays(design_of([spike], allowance: 250)) == []
}

test "the scissors don't cut across two corners of cloth that all but touch" {
  for seed in [465, 1765, 4749, 9705] { expect strays(tangle(seed)) == [] }
}

test "the scissors stay out of the cloth that's to be kept" (seed: u32) {
  set_time_limit(240s)
  expect strays(tangle(seed)) == []
}

fn stands_before(other: Brink, brink: Brink) -> Bool {
  other.across.dot(brink.across) < 0.5 and other.at.to(brink.at).dot(brink.across) > 1.0
}

// Whether the opening has 0.3 mm more than an allowance to each side of its middle, whichever way a
// hem could point from this fold. Cloth that's under 0.05 mm wide needn't have one, and nor
// need the last step before a notch.
fn has_room(drawing: Drawing, layer: Int, outline: Outline, fold: Spot, allowance: F64) -> Bool {
  brinks = outline.near(fold, 10.0)
  brinks.any(brink => drawing.has_cloth(layer, brink.at.moved(brink.across, 5.0)))
    and outline.near(fold, 80.0).all(other => not brinks.any(brink => stands_before(other, brink)))
    and brinks.all(one => brinks.all(other => {
      way = one.across.mixed(other.across, 0.5)
      center = one.at.moved(way, -(allowance + 30.0) / way.dot(way).sqrt())
      radius = allowance + if one == other { 29.0 } else { 19.0 }
      not drawing.has_cloth(layer, center) and outline.near(center, radius).is_empty()
    }))
}

// The points of a fold whose hem is over the allowance, or is short of it though there's room. To
// cut along the fold itself would keep out of the cloth, and leave nothing to turn under.
fn wrong_hems(design: Design) -> List<(Int, Point)> {
  (drawing, allowance) = (Drawing(design.shapes, design.panel), F64(design.allowance))
  outlines = List.filled_by(design.base(), layer => drawing.outline(layer))
  var found = List<(Int, Point)>()
  for cut in cuts_for(design) {
    outline = outlines[cut.layer]
    for edge in cut.edges {
      for i, point in edge.fold {
        (fold, scissors) = (spot_at(point), spot_at(edge.cutting_line[i]))
        is_short = not outline.near(scissors, allowance - 10.0).is_empty()
          and has_room(drawing, cut.layer, outline, fold, allowance)
        if is_short or fold.distance(scissors) > allowance + 1.0 { found.push((cut.layer, point)) }
      }
    }
  }

  found
}

test "a hem is one allowance wherever the opening has room for it" (seed: u32) {
  set_time_limit(240s)
  expect wrong_hems(tangle(seed)) == []
}

test "at any size, the scissors keep out of the cloth and leave a whole hem" (seed: u32) {
  set_time_limit(300s)
  design = sized_tangle(seed)
  expect strays(design) == [] and wrong_hems(design) == []
}
