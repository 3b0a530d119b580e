// The sentences that describe a design's layers and steps.
import ../rules/cuts { Cut }
import ../rules/design { Design }
import ../rules/flags { Flag }
import ../rules/geometry { in_mm, mm }
import ../rules/panel { Panel }
import ../rules/pattern { Act }
import ../rules/resizing { Obstacle }
import ../rules/shape { least_spacing, most_spacing }

pub table verb(act: Act) -> Str {
  :cut  => "Cut"
  :fold => "Fold"
  :sew  => "Sew"
}

pub fn layer_name(design: Design, layer: Int) -> Text {
  dye = design.layers.get(layer)?.dye.name else ""
  if layer == design.base() { "Base, {dye}" } else { "Layer {layer + 1}, {dye}" }
}

pub fn shape_name(design: Design, id: Int) -> Text { design.shape(id)?.name else "" }

pub fn size(panel: Panel) -> Text { "{panel.width / mm} × {panel.height / mm} mm" }

pub fn refusal(obstacle: Obstacle) -> Text {
  match obstacle {
    :off_panel(name) => "“{name}” would have a point off the panel. Move it, or scale the drawing."
    :spacing(name, length) => {
      limit = if length < least_spacing {
        "under {in_mm(least_spacing)}"
      } else {
        "over {in_mm(most_spacing)}"
      }

      "The spacing of “{name}” would be {limit}. Change it, or keep the drawing's size."
    }
  }
}

pub fn instruction(design: Design, cut: Cut, act: Act) -> Text {
  (dye, below) = (design.layers[cut.layer].dye.name, design.layers[cut.layer + 1].dye.name)
  match act {
    :cut => "{basting(cut)}Lift the {dye} cloth and cut it alone along the marked line, "
      + "to show the {below} below.{neighbors(design, cut)}"
    :fold => "Roll {in_mm(design.allowance)} of the {dye} edge under with the needle, "
      + "back to the marked line."
    :sew => "Hem {seam_length(cut)} of fold with small stitches in {dye} thread."
  }
}

// Shapes that touch or lie inside this one share its opening, and so are cut along with it.
fn neighbors(design: Design, cut: Cut) -> Text {
  others = design.shapes.filter(shape => shape.id != cut.shape and cut.follows(shape.id))
  var names = others.map(shape => "“{shape.name}”")
  last = names.pop() else return ""
  " The line also follows {if names.is_empty() { last } else { "{names.join(", ")} and {last}" }}."
}

// Says why the cuts aren't in the order of their shapes, if they aren't.
pub fn early_cuts(design: Design, cuts: [Cut]) -> Str? {
  if cuts.filter_map(cut => design.position(cut.shape)).is_sorted() { return none }
  "Where shapes run together, a later one's cut comes early if an earlier one can't be finished without it."
}

fn basting(cut: Cut) -> Text {
  islands = cut.edges.count(edge => edge.is_island)
  if islands == 0 {
    ""
  } else {
    "Baste the {islands.with_noun("island")} that this cut sets free. "
  }
}

// In whole centimetres, rounded up.
pub fn seam_length(cut: Cut) -> Text {
  length = cut.points.sum(point => point.at.distance(point.after))
  "{(length / 1000.0).ceil().to_fixed(0)} cm"
}

pub fn flag_title(design: Design, flag: Flag) -> Text {
  "{in_mm(flag.narrowest.width())} {flag.cause.side.name} in {layer_name(design, flag.cause.layer).lower_ascii()}"
}

pub fn flag_reason(design: Design, flag: Flag) -> Text {
  (first, second) =
    (shape_name(design, flag.cause.shapes.0), shape_name(design, flag.cause.shapes.1))
  place = if flag.shape_ids().size == 1 {
    "In “{first}”"
  } else {
    "Between “{first}” and “{second}”"
  }

  // This is rounded up, so that to give a place this much is always enough.
  needed = in_mm((2 * design.allowance).ceil_div(10) * 10)
  (piece, purpose) = match flag.cause.side {
    :strip => ("island", "to hide both hems")
    :channel => ("hole", "of cloth to make both hems")
  }

  // A ruler across such a piece shows more than the flag's width.
  if flag.narrowest is :circle(_) {
    return "{place}. The {piece} needs room for a circle {needed} across, "
      + "and the largest that fits is {in_mm(flag.narrowest.width())}."
  }

  has_circle = flag.marks.any(mark => mark is :circle(_))
  room = if has_circle { " Each {piece} also needs room for a circle that wide." } else { "" }
  "{place}. It needs {needed} {purpose}.{room}"
}
