// The flags, as a list and as marks on the face.
import icons { Icon }
import ../rules/aiming { line_across }
import ../rules/flags { Flag }
import ../rules/geometry { Point, in_mm }
import ../rules/marks { Mark }
import ../rules/panel { Panel }
import ../state/room
import ../state/slice
import ../state/studio
import ./paths
import ./words

// One line, which stays put while she changes widths below it, and takes her to the list.
pub view Verdict() {
  live count = studio.pattern.flags.size

  <p class="verdict" class.clear={@count == 0} role="status">
    if @count == 0 {
      <Icon name={icons.circle_check}/>
      "Every strip and channel has its {in_mm(2 * studio.design.allowance)}"
    } else {
      <Icon name={icons.triangle_alert}/>
      <button class="link" on.click={Window.scroll_into_view("flag-list")}>
        "{@count.with_noun("place")} too narrow to hem"
      </button>
    }
  </p>
}

// While she steps through, only the flags for the coming step are listed.
pub view FlagList() {
  live shown = if room.mode is :design {
    studio.pattern.flags
  } else if room.step is some(step) {
    studio.pattern.warnings(step)
  } else {
    List<Flag>()
  }

  <div id="flag-list" class="flag-list" class.for-step={room.mode is :steps}>
    if @shown.is_empty() {
      <p class="no-flags muted">
        if room.mode is :design {
          "Any narrow places are listed here."
        } else {
          "A cut's narrow places are listed here, before it's made."
        }
      </p>
    } else {
      <ol class="flags" aria-label="Narrow places">
        for i, flag in studio.pattern.flags key i {
          if @shown.any(other => other.cause == flag.cause) {
            <FlagCard number={i + 1} flag={flag}/>
          }
        }
      </ol>
    }
  </div>
}

view FlagCard(number: Int, flag: Flag) {
  <li>
    <span class="number-disc">"{number}"</span>
    <div>
      <strong>{words.flag_title(studio.design, flag)}</strong>
      <p>{words.flag_reason(studio.design, flag)}</p>
      <div class="remedies">
        <button
          class="small"
          aria-label="Look at place {number}"
          on.click={slice.choose(line_across(flag.spot(), studio.panel))}
        >
          "Look"
        </button>
        for id in flag.shape_ids() {
          <button class="small" on.click={room.adjust(flag, id)}>
            "Adjust {words.shape_name(studio.design, id)}"
          </button>
        }
      </div>
    </div>
  </li>
}

// This goes inside an <svg> whose units are the panel's. `scale` is the size of its number.
pub view FlagMark(number: Int, flag: Flag, scale: F64) {
  live spot = flag.spot().middle()
  live pin = pin_offset(flag.spot(), studio.panel)

  <g class="flag-mark">
    <Marks marks={flag.marks}/>
    <g class="pin" transform="translate({@spot.x} {@spot.y}) scale({scale})">
      <path class="leader" d="M0 0 {@pin.x} {@pin.y}"/>
      <circle cx={@pin.x} cy={@pin.y} r="310"/>
      <text x={@pin.x} y={@pin.y}>"{number}"</text>
    </g>
  </g>
}

pub view Marks(marks: [Mark]) {
  live lines = marks.map(path_of).join("")

  <path class="halo" d={@lines}/>
  <path class="marks" d={@lines}/>
}

fn path_of(mark: Mark) -> Text {
  match mark {
    :line(line) => paths.line([line.from.at, line.to.at])
    :circle(circle) => paths.circle(circle.center, circle.width)
  }
}

// The number stands to one side of the line across the place, which the section takes. It's on the
// side that's nearer the middle of the panel, so that it isn't cut off.
fn pin_offset(spot: Mark, panel: Panel) -> Point {
  (origin, aside) = (Point { x: 0, y: 0 }, spot.direction().turned())
  inward = panel.middle().minus(spot.middle())
  distance = if aside.dot(inward) < 0 { -900.0 } else { 900.0 }
  origin.toward(aside, distance / max(origin.distance(aside), 1.0))
}
