// The sheets that she prints: a summary, and then a guide for each layer at full size.
import icons { Icon }
import ../rules/cuts { Cut }
import ../rules/field { border }
import ../rules/geometry { in_mm, mm }
import ../state/studio
import ./face { Face }
import ./narrow_places { FlagMark, Verdict }
import ./paths
import ./swatch { Swatch }
import ./words

pub view Guides() {
  <div class="guides">
    <div class="print-bar">
      <button class="primary" on.click={Window.print()}><Icon name={icons.printer}/>"Print"</button>
      <p class="hint">
        "Print sideways on A4 or Letter at 100%, and check the 50 mm bar with a ruler."
      </p>
      <Verdict/>
    </div>
    <div class="sheets">
      <Summary/>
      for layer in 0..studio.dyes.size { <Guide layer={layer}/> }
    </div>
  </div>
}

fn cuts_in(layer: Int) -> List<Cut> { studio.pattern.cuts.filter(cut => cut.layer == layer) }

view Summary() {
  <article class="sheet summary light">
    <div>
      <h2>{studio.design.title}</h2>
      <svg
        class="finished"
        viewBox="0 0 {studio.panel.width} {studio.panel.height}"
        role="img"
        aria-label="The finished panel"
      >
        <Face pattern={studio.pattern} dyes={studio.dyes} time={studio.pattern.end()}/>
      </svg>
      <p>
        "Stack {studio.dyes.size} cloths of {studio.panel.width / mm} × {studio.panel.height / mm} mm, and baste them "
        "round the border. Work from the top layer down. Fold and sew each cut before the next."
      </p>
      <ol class="cautions">
        for i, flag in studio.pattern.flags key i {
          <li>
            "Too narrow: {words.flag_title(studio.design, flag)}. {words.flag_reason(studio.design, flag)}"
          </li>
        }
      </ol>
    </div>
    <div>
      for layer, dye in studio.dyes key layer {
        <h3><Swatch dye={dye}/>{words.layer_name(studio.design, layer)}</h3>
        if cuts_in(layer).is_empty() { <p>"Leave it whole."</p> }
        <ol class="order">
          for i, cut in cuts_in(layer) key i {
            <li>
              "{words.shape_name(studio.design, cut.shape)}, {words.seam_length(cut)} of seam"
            </li>
          }
        </ol>
      }
    </div>
  </article>
}

view Guide(layer: Size) {
  live cuts = cuts_in(layer)
  live name = words.layer_name(studio.design, layer)

  <article class="sheet guide light" data-layer={layer}>
    <header>
      <h2><Swatch dye={studio.dyes[layer]}/>{@name}</h2>
      <p>
        "{studio.design.title} · "
        if @cuts.is_empty() {
          "no cuts"
        } else {
          "{@cuts.size.with_noun("cut")} · turn under {in_mm(studio.design.allowance)}"
        }
      </p>
    </header>
    <svg
      class="template"
      viewBox="0 0 {studio.panel.width} {studio.panel.height}"
      role="img"
      aria-label="Guide for {@name}"
    >
      <rect class="panel-edge" width={studio.panel.width} height={studio.panel.height}/>
      <rect
        class="basting"
        x={border / 2}
        y={border / 2}
        width={studio.panel.width - border}
        height={studio.panel.height - border}
      />
      if @cuts.is_empty() {
        <text class="whole" x={studio.panel.width / 2} y={studio.panel.height / 2}>
          "Leave this cloth whole."
        </text>
      } else {
        <Lines layer={layer} cuts={@cuts}/>
      }
    </svg>
    <Key/>
  </article>
}

view Lines(layer: Size, cuts: [Cut]) {
  live edges = cuts.flat_map(cut => cut.edges)
  live folds = paths.loops(@edges.map(edge => edge.fold))
  live cutting_lines = paths.loops(@edges.map(edge => edge.cutting_line))

  <path class="hem" d={@folds} fill={studio.dyes[layer].color}/>
  <path class="waste" d={@cutting_lines}/>
  for i, flag in studio.pattern.flags key i {
    if flag.cause.layer == layer { <FlagMark number={i + 1} flag={flag} scale={0.8}/> }
  }
  <path class="cutting" d={@cutting_lines}/>
  <path
    class="above"
    d={paths.loops(cuts_in(layer - 1).flat_map(cut => cut.edges.map(edge => edge.fold)))}
  />
  <path class="folding" d={@folds}/>
  for i, cut in cuts key i {
    for n, edge in cut.edges key n {
      if edge.is_island { continue }
      <text class="cut-number" x={edge.fold[0].x} y={edge.fold[0].y - 70}>"{i + 1}"</text>
    }
  }
}

view Key() {
  <footer>
    <span><i class="key-cutting"></i>"Cut"</span>
    <span><i class="key-folding"></i>"Fold and sew"</span>
    <span><i class="key-waste"></i>"Comes away"</span>
    <span><i class="key-above"></i>"Edge of the layer above"</span>
    <span><i class="key-basting"></i>"Baste"</span>
    <span><i class="key-flag"></i>"Too narrow"</span>
    <span class="ruler">"50 mm"</span>
  </footer>
}
