// The sentences that describe a design's layers and steps.
import ../rules/cuts { Cut }
import ../rules/design { Design }
import ../rules/geometry { in_mm }
import ../rules/pattern { Act }

pub table verb(act: Act) -> Str {
  :cut  => "Cut"
  :fold => "Fold"
  :sew  => "Sew"
}

pub fn layer_name(design: Design, layer: Int) -> Text {
  dye = design.layers.get(layer)?.dye.name else ""
  if layer == design.base() { "Base, {dye}" } else { "Layer {layer + 1}, {dye}" }
}

pub fn shape_name(design: Design, id: Int) -> Text { design.shape(id)?.name else "" }

pub fn instruction(design: Design, cut: Cut, act: Act) -> Text {
  (dye, below) = (design.layers[cut.layer].dye.name, design.layers[cut.layer + 1].dye.name)
  match act {
    :cut => "{basting(cut)}Lift the {dye} cloth and cut it alone along the marked line, "
      + "to show the {below} below."
    :fold => "Roll {in_mm(design.allowance)} of the {dye} edge under with the needle, "
      + "back to the marked line."
    :sew => "Hem {seam_length(cut)} of fold with small stitches in {dye} thread."
  }
}

fn basting(cut: Cut) -> Text {
  islands = cut.edges.count(edge => edge.is_island)
  if islands == 0 {
    ""
  } else {
    "Baste the {islands.with_noun("island")} that this cut sets free. "
  }
}

// In whole centimetres, rounded up.
pub fn seam_length(cut: Cut) -> Text {
  length = cut.points.sum(point => point.at.distance(point.after))
  "{(length / 1000.0).ceil().to_fixed(0)} cm"
}
