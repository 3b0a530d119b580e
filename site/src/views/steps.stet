// The controls for stepping through the work, and the list of its steps.
import icons { Icon }
import ../rules/cuts { Cut }
import ../rules/design { Order }
import ../rules/pattern { Act, Step }
import ../state/bench
import ../state/studio
import ./swatch { Swatch }
import ./words

pub view OrderChoice() {
  <div class="orders segmented" role="group" aria-label="Order of the work">
    for order in Order.all {
      <button
        aria-pressed={studio.design.order == order}
        on.click={studio.change(it => it.order = order)}
      >
        {order.label}
      </button>
    }
  </div>
}

pub view Transport() {
  <div class="transport">
    <button
      class="icon"
      aria-label="Rewind to the start"
      data-tip="Rewind to the start"
      disabled={bench.time == 0}
      on.click={bench.go_to(0)}
    >
      <Icon name={icons.skip_back}/>
    </button>
    <button disabled={bench.time == 0} on.click={bench.back()}>"Back"</button>
    <button class="primary next" disabled={bench.step is none} on.click={bench.next()}>
      if bench.is_at_flag { "Cut anyway" } else { "Next step" }
    </button>
    <button class="play" disabled={studio.pattern.cuts.is_empty()} on.click={bench.play_or_pause()}>
      if bench.is_playing {
        <Icon name={icons.pause}/>"Pause"
      } else {
        <Icon name={icons.play}/>"Play"
      }
    </button>
  </div>
  <Timeline/>
}

// A slider over a bar that has each cut in its cloth's color.
view Timeline() {
  <div class="timeline">
    <div class="track">
      for position, cut in studio.pattern.cuts key position {
        <span
          style.background-color={studio.dyes[cut.layer].color}
          class.flagged={not cut.marks.is_empty()}
        ></span>
      }
    </div>
    <input
      type="range"
      aria-label="Steps done"
      min="0"
      max={studio.pattern.step_count()}
      value={Int(bench.steps_done)}
      on.input={bench.go_to(value)}
      on.keydown={hold_slider(event)}
    />
  </div>
}

// Left to the slider, these keys would run through a flagged cut when they're held down.
fn hold_slider(event: KeyEvent) {
  if not event.repeat or event.key is not "ArrowUp" | "PageUp" { return }
  event.prevent_default()
  bench.skim(if event.key == "PageUp" { max(studio.pattern.step_count() / 10, 1) } else { 1 })
}

pub view StepCard() {
  <div class="step" role="status">
    if bench.step is some(step) {
      cut = studio.pattern.cuts[step.cut]
      <p class="muted count">
        if bench.is_moving { "Now" } else { "Next" }
        ": step {step.number() + 1} of {studio.pattern.step_count()}"
      </p>
      <h2>
        "{words.verb(step.act)} “{words.shape_name(studio.design, cut.shape)}” in layer {cut.layer + 1}"
      </h2>
      <p class="instruction">{words.instruction(studio.design, cut, step.act)}</p>
    } else if studio.pattern.cuts.is_empty() {
      <h2>"Nothing to cut yet"</h2>
      <p>"Draw a shape that shows a lower cloth, and its steps will be here."</p>
    } else {
      <p class="muted count">"All {studio.pattern.step_count()} steps are done"</p>
      <h2>"The mola is finished"</h2>
      <p>"Rewind to any step, or print a guide for each layer."</p>
    }
  </div>
}

pub view StepList() {
  match studio.design.order {
    :by_layer => <StepsByLayer/>
    :by_shape => <StepsByShape/>
  }
}

view StepsByLayer() {
  for layer in 0..studio.design.base() {
    if not studio.pattern.cuts.any(cut => cut.layer == layer) { continue }
    <section class="cut-steps">
      <h3><Swatch dye={studio.dyes[layer]}/>{words.layer_name(studio.design, layer)}</h3>
      <ol>
        for position, cut in studio.pattern.cuts key position {
          if cut.layer == layer {
            <CutRow position={position} cut={cut}>
              {words.shape_name(studio.design, cut.shape)}
            </CutRow>
          }
        }
      </ol>
    </section>
  }
}

view StepsByShape() {
  live cuts = studio.pattern.cuts

  if words.early_cuts(studio.design, @cuts) is some(reason) { <p class="hint">{reason}</p> }
  for i, run in runs(@cuts) key i {
    <section class="cut-steps">
      <h3>{words.shape_name(studio.design, @cuts[run[0]].shape)}</h3>
      <ol>
        for position in run {
          cut = @cuts[position]
          <CutRow position={position} cut={cut}>
            <Swatch dye={studio.dyes[cut.layer]}/>{words.layer_name(studio.design, cut.layer)}
          </CutRow>
        }
      </ol>
    </section>
  }
}

// The positions of each shape's cuts. It has a second run if another's cut comes between two of
// them.
fn runs(cuts: [Cut]) -> List<List<Size>> {
  var found = List<List<Size>>()
  for position, cut in cuts {
    if position == 0 or cuts[position - 1].shape != cut.shape { found.push([]) }
    found[found.size - 1].push(position)
  }

  found
}

view CutRow(position: Size, cut: Cut, children: view()) {
  live name = words.shape_name(studio.design, cut.shape)

  <li>
    <span class="name">
      children()
      " "
      if not cut.marks.is_empty() { <span class="badge warning">"narrow"</span> }
    </span>
    for act in Act.all {
      number = Step { cut: position, act }.number()
      <button
        class="small ghost"
        class.done={number < bench.steps_done}
        aria-label="{words.verb(act)} {@name} in layer {cut.layer + 1}"
        aria-current={if number == bench.steps_done { "step" } else { "false" }}
        on.click={bench.go_to(number)}
      >
        {words.verb(act)}
      </button>
    }
  </li>
}
