// How far the sewing has got, and the playing of its steps.
import ../rules/geometry { rounded }
import ../rules/pattern { Step, step_at, ticks_per_step }
import ./studio

const step_ms = 1100.0

pub var time: Size = 0
pub var is_playing = false

// The work goes on until this many steps are done.
var goal: Size = 0

pub live steps_done: Size = @time / ticks_per_step
pub live is_moving = @steps_done < @goal
pub live is_at_flag = not @is_moving and studio.pattern.has_warnings(@steps_done)

// The step that is under way or comes next, or none when the panel is finished.
pub live step: Step? = if @steps_done < studio.pattern.step_count() {
  step_at(@steps_done)
} else {
  none
}

task work {
  run while @is_moving

  var last_frame = await Window.next_frame()
  loop {
    now = await Window.next_frame()

    // A hidden tab gets no frames, so the gap is limited.
    ticks = rounded(min(now - last_frame, 250.0) * F64(ticks_per_step) / step_ms)
    if ticks <= 0 { continue }
    last_frame = now
    @time = min(@time + ticks, @goal * ticks_per_step)
    if not @is_moving { @is_playing = false }
  }
}

pub fn go_to(steps: Int) {
  @goal = steps.clamp(0, studio.pattern.step_count())
  @time = @goal * ticks_per_step
  @is_playing = false
}

pub fn go_to_end() { go_to(studio.pattern.step_count()) }
pub fn back() { go_to(@time.ceil_div(ticks_per_step) - 1) }

// Jumps ahead by this many steps, or fewer so as to stop before a flagged cut.
pub fn skim(steps: Size) {
  if not @is_at_flag {
    go_to(min(@steps_done + steps, studio.pattern.next_stop(@steps_done)))
  }
}

// A step that's under way is finished at once. If the one after it is flagged, that isn't begun,
// since she hasn't yet been shown why.
pub fn next() {
  if @is_moving {
    go_to(@steps_done + 1)
    if @is_at_flag { return }
  }

  @goal = min(@steps_done + 1, studio.pattern.step_count())
  if Window.matches_media("(prefers-reduced-motion: reduce)") { go_to(@goal) }
}

// Playing stops before each flagged cut. Pausing lets the step that's under way finish.
pub fn play_or_pause() {
  if @is_playing {
    (@goal, @is_playing) = (@time.ceil_div(ticks_per_step), false)
    return
  }

  if @step is none {
    go_to(0)
    if @is_at_flag { return }
  }

  @goal = studio.pattern.next_stop(@steps_done)
  @is_playing = @is_moving
}
