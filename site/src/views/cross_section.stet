// The cloth in cross section. Its lengths are to scale, but the layers are drawn thick and apart.
import icons { Icon }
import ../rules/dye { Dye }
import ../rules/geometry { in_mm }
import ../rules/section { End, Line, Piece, bands, cutting_places, pieces, squeezes }
import ../state/room
import ../state/slice
import ../state/studio
import ./words

pub view CrossSection() {
  live length = slice.line.length()
  live layers = List.filled_by(
    studio.pattern.layer_count,
    layer => pieces(studio.pattern, layer, room.time, slice.line),
  )

  <section class="cross-section" aria-label="Cross section">
    <header>
      <h2>"Cross section"</h2>
      <p class="muted extent">"{in_mm(@length)} from A to B."</p>
      <p class="muted">"Drag those on the face to look elsewhere."</p>
      if slice.chosen is not none {
        <button class="small ghost" on.click={slice.choose(none)}>
          <Icon name={icons.locate_fixed}/>"Follow the work"
        </button>
      }
    </header>
    <div class="rows">
      <span class="label">"From above, mm"</span>
      <div class="lane above">
        for i, band in bands(@layers, @length) key i {
          <span
            class="band"
            class.on-light={studio.dyes[band.layer].is_light}
            style.width="{percent(band.to - band.from, @length)}%"
            style.background-color={studio.dyes[band.layer].color}
          >
            // A band that runs out of sight is wider than it looks.
            if band.from > 0 and band.to < @length {
              <span>{in_mm(band.to - band.from).replace(" mm", "")}</span>
            }
          </span>
        }
      </div>
      for layer, found in @layers key layer {
        <span class="label">{words.layer_name(studio.design, layer)}</span>
        <div class="lane" data-layer={layer}>
          for i, piece in found key i {
            <Run piece={piece} dye={studio.dyes[layer]} length={@length}/>
          }
          <SqueezesAndSnips layer={layer} line={slice.line}/>
        </div>
      }
    </div>
  </section>
}

fn percent(distance: Int, length: Int) -> F64 { (F64(distance) * 100.0 / F64(length)).round_to(2) }

// One piece of cloth, with a hem tucked under each folded end.
view Run(piece: Piece, dye: Dye, length: Int) {
  live from = max(piece.start.at, -length)
  live to = min(piece.end.at, 2 * length)

  <span
    class="piece"
    class.folds-left={piece.start.hem > 0}
    class.folds-right={piece.end.hem > 0}
    style.left="{percent(@from, length)}%"
    style.width="{percent(@to - @from, length)}%"
    style.background-color={dye.color}
  ></span>
  <Hem end={piece.start} is_left dye={dye} length={length} clashes={false}/>
  <Hem
    end={piece.end}
    is_left={false}
    dye={dye}
    length={length}
    clashes={piece.has_clashing_hems()}
  />
}

view Hem(end: End, is_left: Bool, dye: Dye, length: Int, clashes: Bool) {
  if end.hem > 0 and end.at + end.hem > 0 and end.at - end.hem < length {
    <span
      class="hem"
      class.left={is_left}
      class.clashes={clashes}
      class.sewn={end.is_sewn}
      style.left="{percent(if is_left { end.at } else { end.at - end.hem }, length)}%"
      style.width="{percent(end.hem, length)}%"
      style.background-color={dye.color}
    ></span>
  }
}

// A layer's narrow places, and where the scissors are about to go.
view SqueezesAndSnips(layer: Size, line: Line) {
  for i, squeeze in squeezes(studio.pattern.flags, layer, line) key i {
    <span
      class="squeeze"
      style.left="{percent(squeeze.at, line.length())}%"
      style.width="{percent(squeeze.width, line.length())}%"
    >
      <span>{in_mm(squeeze.width)}</span>
    </span>
  }

  if room.step is some(step) and step.act is :cut {
    cut = studio.pattern.cuts[step.cut]
    if cut.layer == layer {
      for i, at in cutting_places(cut.edges, line) key i {
        <span class="snip" style.left="{percent(at, line.length())}%"></span>
      }
    }
  }
}
