// A slow model of the narrow places in what she has drawn. It rolls a disc along each edge, and
// shares nothing with the search for marks.
import ./drawing { Brink, Drawing, Outline, Spot, compass, origin }

// A disc that lies wholly on the cloth or wholly off it, and touches an edge at `from` and at `to`.
// The edges part there by at most `taper` degrees. At a neck they're parallel, have no corner, and
// don't close in round the disc.
pub data Place {
  from: Spot,
  to: Spot,
  center: Spot,
  width: F64,
  is_cloth: Bool,
  taper: F64,
  is_neck: Bool,
}

// The places that are less than `most` across.
pub fn places(drawing: Drawing, layer: Int, outline: Outline, most: F64) -> List<Place> {
  var discs = List<(Spot, Spot)>()
  for i in 0..outline.brinks.size by 3 {
    Brink { at, across } = outline.brinks[i]
    discs += [(at, across), (at, across.to(origin))]
  }

  // Two corners can point at each other, though no side of either faces the other.
  for corner in outline.corners {
    for other in outline.corners {
      gap = corner.distance(other)
      if 1.0 < gap < most and outline.near(corner.mixed(other, 0.5), gap / 2.0 - 0.1).is_empty() {
        discs.push((corner, origin.moved(corner.to(other), 1.0 / gap)))
      }
    }
  }

  discs.filter_map(((from, way)) => {
    to = try first_touch(outline, from, way, most)
    gap = from.distance(to)
    squareness = min(way.dot(from.to(to)) / gap, 1.0)
    (width, taper) = (gap / squareness, 2.0 * squareness.acos().to_degrees())
    center = from.moved(way, width / 2.0)
    Place {
      from,
      to,
      center,
      width,
      // The very middle may be on a seam between two shapes.
      is_cloth: drawing.has_cloth(layer, center.moved(compass(1.0), 0.01)),
      // `to` may be two hundredths from where the disc really touches.
      taper: taper + (4.0 / gap).to_degrees(),
      is_neck: taper <= 2.0
        and outline.corners.all(corner => min(corner.distance(from), corner.distance(to)) > 10.0)
        and outline.near(center, width / 2.0 + 5.0)
          .all(brink => way.dot(center.to(brink.at)).abs() > width / 3.0),
    }
  })
}

// The edge that a disc meets first as it swells from a spot in one direction, to at most this wide.
fn first_touch(outline: Outline, from: Spot, way: Spot, most: F64) -> Spot? {
  inside = outline.near(from.moved(way, most / 2.0), most / 2.0 - 0.01).map(brink => brink.at)
  inside.min_by(spot => from.to(spot).dot(from.to(spot)) / way.dot(from.to(spot)))
}

// The spots that are within this length of one, going along its edge.
pub fn stretch(outline: Outline, start: Spot, length: F64) -> List<Spot> {
  var found = outline.near(start, 10.0).map(brink => (brink.at, 0.0))
  var seen = Set<(u64, u64)>()
  var done = 0
  while done < found.size {
    (spot, walked) = copy found[done]
    for brink in outline.near(spot, 6.0) {
      further = walked + spot.distance(brink.at)
      if further <= length and seen.add((brink.at.x.bits(), brink.at.y.bits())) {
        found.push((brink.at, further))
      }
    }

    done += 1
  }

  found.map(((spot, _)) => spot)
}

// Whether some spots would pass, one way round or another, between jaws that are this far apart.
pub fn fits_calipers(spots: [Spot], opening: F64) -> Bool {
  360.any_below(half_degrees => {
    way = compass((F64(half_degrees) / 2.0).to_radians())
    lengths = spots.map(spot => spot.dot(way))
    (lengths.max() else 0.0) - (lengths.min() else 0.0) < opening
  })
}

// How wide a circle can grow, from any of these spots, before the edges hem it in. It's none once
// that's as much as `most`.
pub fn tight_circle(outline: Outline, starts: [Spot], most: F64) -> F64? {
  var last = Disc { center: origin, radius: 0.0 }, widest = 0.0
  for start in starts {
    if start.distance(last.center) < 1.5 * last.radius { continue }
    last = try grown(outline, start, most)
    widest = max(widest, 2.0 * last.radius)
  }

  widest
}

data Disc { center: Spot, radius: F64 }

fn grown(outline: Outline, start: Spot, most: F64) -> Disc? {
  var disc = disc_at(start, outline.near(start, most / 2.0))
  var step = disc.radius / 2.0
  while 2.0 * disc.radius < most {
    if step < 0.5 { return disc }

    // No step is as long as the radius, so none crosses an edge.
    brinks = outline.near(disc.center, disc.radius + 2.0 * step)
    tries = List.filled_by(24, i => disc_at(disc.center.moved(compass(F64(i)), step), brinks))
    next = tries.max_by(each => each.radius) else never
    if next.radius > disc.radius + 0.1 {
      (disc, step) = (next, min(2.0 * step, next.radius / 2.0))
    } else {
      step /= 2.0
    }
  }

  none
}

fn disc_at(center: Spot, brinks: [Brink]) -> Disc {
  var radius = F64.infinity()
  for brink in brinks { radius = min(radius, brink.at.distance(center)) }
  Disc { center, radius }
}
