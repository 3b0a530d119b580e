// The sheets that she prints: a summary, and then a guide for each layer at full size.
import icons { Icon }
import ../rules/cuts { Cut }
import ../rules/design { Order }
import ../rules/field { border }
import ../rules/geometry { in_mm }
import ../rules/layout { Label }
import ../rules/numbering { labels_for }
import ../rules/sheets { Part, join_marks, parts, sheet_height, sheet_width }
import ../state/studio
import ./face { Face }
import ./narrow_places { Marks, Verdict }
import ./paths
import ./swatch { Swatch }
import ./words

pub view Guides() {
  <div class="guides">
    <div class="print-bar">
      <button class="primary" on.click={Window.print()}><Icon name={icons.printer}/>"Print"</button>
      <p class="hint">
        "Print sideways on A4 or Letter at 100%, and check the 50 mm bar with a ruler."
        if is_split() { " Lay neighboring sheets so that their round marks match." }
      </p>
      <Verdict/>
    </div>
    <div class="sheets">
      <Summary/>
      for layer in 0..studio.dyes.size { <Guide layer={layer}/> }
    </div>
  </div>
}

fn cuts_in(layer: Int) -> List<Cut> { studio.pattern.cuts_in(layer) }

fn is_split() -> Bool { parts(studio.panel).size > 1 }

// A layer with no cuts has just one sheet, to say so.
fn parts_of(layer: Int) -> List<Part> {
  if cuts_in(layer).is_empty() { [Part { row: 0, column: 0 }] } else { parts(studio.panel) }
}

view Summary() {
  <article class="sheet summary light">
    <div>
      <h2>{studio.design.title}</h2>
      <svg
        class="finished"
        viewBox="0 0 {studio.panel.width} {studio.panel.height}"
        role="img"
        aria-label="The finished panel"
      >
        <Face pattern={studio.pattern} dyes={studio.dyes} time={studio.pattern.end()}/>
      </svg>
      <p>
        "Stack {studio.dyes.size} cloths of {words.size(studio.panel)}, and baste them "
        "round the border. {advice(studio.design.order)} Fold and sew each cut before the next."
      </p>
      if is_split() {
        <p class="joining">
          "A guide's sheets overlap by 10 mm. Hold each pair to the light, match their round "
          "marks, and tape them. A join is only in the paper, so don't cut the cloth there."
        </p>
      }
      <ol class="cautions">
        for i, flag in studio.pattern.flags key i {
          <li>
            "Too narrow: {words.flag_title(studio.design, flag)}. {words.flag_reason(studio.design, flag)}"
          </li>
        }
      </ol>
    </div>
    <div>
      for layer, dye in studio.dyes key layer {
        <h3>
          <Swatch dye={dye}/>{words.layer_name(studio.design, layer)}
          <small class="sheet-count">{parts_of(layer).size.with_noun("sheet")}</small>
        </h3>
        if cuts_in(layer).is_empty() { <p>"Leave it whole."</p> }
        if studio.design.order is :by_layer { <CutsOfLayer layer={layer}/> }
      }
      if studio.design.order is :by_shape and not studio.pattern.cuts.is_empty() { <CutsByShape/> }
    </div>
  </article>
}

table advice(order: Order) -> Str {
  :by_layer => "Work from the top layer down."
  :by_shape => "Work one shape at a time, in the order listed, and find each cut by its number on its layer's guide."
}

view CutsOfLayer(layer: Size) {
  <ol class="order">
    for i, cut in cuts_in(layer) key i {
      <li value={cut.number}>
        "{words.shape_name(studio.design, cut.shape)}, {words.seam_length(cut)} of seam"
      </li>
    }
  </ol>
}

// The list has no numbers of its own, which could be taken for those on the guides.
view CutsByShape() {
  <h3 class="by-shape">"The cuts, in order"</h3>
  if words.early_cuts(studio.design, studio.pattern.cuts) is some(reason) {
    <p class="early">{reason}</p>
  }
  <ol class="order unnumbered">
    for i, cut in studio.pattern.cuts key i {
      <li>
        "{words.shape_name(studio.design, cut.shape)} (layer {cut.layer + 1}, cut {cut.number}), "
        "{words.seam_length(cut)} of seam"
      </li>
    }
  </ol>
}

view Guide(layer: Size) {
  live cuts = cuts_in(layer)
  live labels = labels_for(studio.panel, layer, @cuts, studio.pattern.flags)

  for i, part in parts_of(layer) key i {
    <Sheet layer={layer} cuts={@cuts} labels={@labels} part={part}/>
  }
}

view Sheet(layer: Size, cuts: [Cut], labels: [Label], part: Part) {
  live name = words.layer_name(studio.design, layer)
  live is_part = parts_of(layer).size > 1
  live place = "row {part.row + 1}, column {part.column + 1}"

  <article
    class="sheet guide light"
    data-layer={layer}
    data-row={part.row}
    data-column={part.column}
  >
    <header>
      <h2>
        <Swatch dye={studio.dyes[layer]}/>{@name} if @is_part { " · {@place}" }
      </h2>
      <p>
        "{studio.design.title} · "
        if cuts.is_empty() {
          "no cuts"
        } else {
          "{cuts.size.with_noun("cut")} · turn under {in_mm(studio.design.allowance)}"
        }
      </p>
      if @is_part { <PartMap part={part}/> }
    </header>
    <svg
      class="template"
      viewBox="{part.box().left} {part.box().top} {sheet_width} {sheet_height}"
      role="img"
      aria-label="Guide for {@name}{if @is_part { ", {@place}" } else { "" }}"
    >
      if cuts.is_empty() {
        <Uncut/>
      } else {
        <Border/><Lines layer={layer} cuts={cuts} labels={labels} part={part}/>
      }
    </svg>
    <Key has_joins={@is_part}/>
  </article>
}

// The whole panel in small, with this sheet's part filled in.
view PartMap(part: Part) {
  live panel = studio.panel

  <svg
    class="map"
    viewBox="0 0 {@panel.width} {@panel.height}"
    role="img"
    aria-label="Where this sheet goes"
  >
    for i, other in parts(@panel) key i {
      box = other.box()
      <rect
        class.here={other == part}
        x={box.left}
        y={box.top}
        width={min(box.right, @panel.width) - box.left}
        height={min(box.bottom, @panel.height) - box.top}
      />
    }
  </svg>
}

view Border() {
  <rect class="panel-edge" width={studio.panel.width} height={studio.panel.height}/>
  <rect
    class="basting"
    x={border / 2}
    y={border / 2}
    width={studio.panel.width - border}
    height={studio.panel.height - border}
  />
}

// A border that the sheet can't hold is left out, so that a piece of it isn't taken for the whole.
view Uncut() {
  live width = if is_split() { sheet_width } else { studio.panel.width }
  live height = if is_split() { sheet_height } else { studio.panel.height }

  if not is_split() { <Border/> }
  <text class="whole" x={@width / 2} y={@height / 2} font-size={min(@width / 14, 800)}>
    "Leave this cloth whole."
  </text>
}

view Lines(layer: Size, cuts: [Cut], labels: [Label], part: Part) {
  live edges = cuts.flat_map(cut => cut.edges)
  live folds = paths.loops(part.loops_among(@edges.map(edge => edge.fold)))
  live cutting_lines = paths.loops(part.loops_among(@edges.map(edge => edge.cutting_line)))
  live above = cuts_in(layer - 1).flat_map(cut => cut.edges.map(edge => edge.fold))

  <path class="hem" d={@folds} fill={studio.dyes[layer].color}/>
  <path class="waste" d={@cutting_lines}/>
  for i, flag in studio.pattern.flags key i {
    if flag.cause.layer != layer { continue }
    marks = flag.marks.filter(mark => part.may_show_mark(mark))
    if not marks.is_empty() { <g class="flag-mark"><Marks marks={marks}/></g> }
  }
  <path class="leaders" d={leaders(labels, part)}/>
  for i, mark in join_marks(studio.panel) key i {
    if part.box().has(mark) {
      <g class="join-mark" transform="translate({mark.x} {mark.y})"><JoinMark/></g>
    }
  }
  <path class="cutting" d={@cutting_lines}/>
  <path class="above" d={paths.loops(part.loops_among(@above))}/>
  <path class="folding" d={@folds}/>

  // These come last, so that no line hides them.
  for i, label in labels key i {
    if part.box().holds(label.box()) { <Number label={label}/> }
  }
}

// A line from each number that isn't right beside what it's about.
fn leaders(labels: [Label], part: Part) -> Text {
  lines = labels
    .filter(label => label.at.distance(label.target) > 300.0)
    .map(label => [label.target, label.at].list())
  lines.filter(line => part.may_show(line)).map(paths.line).join("")
}

view Number(label: Label) {
  if label.subject is :cut(_) {
    <text class="cut-number" x={label.at.x} y={label.at.y + 100}>{label.text()}</text>
  } else {
    <g class="flag-number">
      box = label.box().grown(-22)
      <rect
        x={box.left}
        y={box.top}
        width={box.right - box.left}
        height={box.bottom - box.top}
        rx="250"
      />
      <text x={label.at.x} y={label.at.y}>{label.text()}</text>
    </g>
  }
}

// A quartered disc has an exact center, and no line that could be taken for one to cut.
view JoinMark() {
  <circle class="join-disc" r="230"/>
  <path class="join-quarters" d="M0 0H230A230 230 0 0 1 0 230V-230A230 230 0 0 0-230 0Z"/>
}

view Key(has_joins: Bool) {
  <footer>
    <span><i class="key-cutting"></i>"Cut"</span>
    <span><i class="key-folding"></i>"Fold and sew"</span>
    <span><i class="key-waste"></i>"Comes away"</span>
    <span><i class="key-above"></i>"Edge of the layer above"</span>
    <span><i class="key-basting"></i>"Baste"</span>
    <span><i class="key-flag"></i>"Too narrow"</span>
    if has_joins {
      <span>
        <svg class="key-join" viewBox="-230 -230 460 460" aria-hidden="true"><JoinMark/></svg>
        "Line up"
      </span>
    }
    <span class="ruler">"50 mm"</span>
  </footer>
}
