// The keyboard's shortcuts, and the help that lists them.
import widgets/shortcuts { Command }
import ../rules/drafting { Kind }
import ../rules/geometry { Point, mm }
import ./bench
import ./hand
import ./pen
import ./room
import ./selection
import ./studio

pub type Action =
  | undo
  | redo
  | print
  | help
  | cancel
  | finish
  | delete
  | point
  | tool(Kind?)
  | nudge(Int, Int)
  | next
  | back
  | play

pub var shows_help = false
var listener = shortcuts.Listener()

const anywhere: List<Command<Action>> = [
  Command { id: :undo, label: "Undo", keys: "mod+z" },
  Command { id: :redo, label: "Redo", keys: "mod+shift+z" },
  Command { id: :print, label: "Print the guides", keys: "mod+p" },
  Command { id: :help, label: "Help", keys: "?" },
]

const point = Command { id: Action.point, label: "Point at the face with the keys", keys: "k" }

const designing: List<Command<Action>> = [
  point,
  Command { id: :tool(none), label: "Select", keys: "s" },
  Command { id: :tool(:outline), label: "Draw an outline", keys: "o" },
  Command { id: :tool(:line), label: "Draw a line", keys: "l" },
  Command { id: :tool(:dot), label: "Draw a dot", keys: "d" },
  Command { id: :cancel, label: "Cancel, or let go of the shape", keys: "escape" },
]

const drawing: List<Command<Action>> = [
  Command { id: :finish, label: "Finish the shape", keys: "enter" },
]

const with_selection: List<Command<Action>> = [
  Command { id: :nudge(-1, 0), label: "Move the shape left", keys: "left" },
  Command { id: :nudge(1, 0), label: "Move the shape right", keys: "right" },
  Command { id: :nudge(0, -1), label: "Move the shape up", keys: "up" },
  Command { id: :nudge(0, 1), label: "Move the shape down", keys: "down" },
  Command { id: :delete, label: "Delete the shape", keys: "delete" },
  Command { id: :delete, label: "Delete the shape, on a Mac", keys: "backspace" },
]

const stepping: List<Command<Action>> = [
  Command { id: :next, label: "Next step", keys: "right" },
  Command { id: :back, label: "Back a step", keys: "left" },
  Command { id: :play, label: "Play or pause", keys: "p" },
  point,
]

pub live available: List<Command<Action>> = match room.mode {
  :design if pen.can_finish => drawing + designing + anywhere
  :design if selection.shape is not none => with_selection + designing + anywhere
  :design => designing + anywhere
  :steps => stepping + anywhere
  :guides => anywhere
}

pub fn press(event: KeyEvent) {
  is_at_flag = room.mode is :steps and bench.is_at_flag
  if would_overrun_flag(event, is_at_flag) { return event.prevent_default() }
  if event.key == "Enter" and not Window.find("button:focus", "").is_empty() { return }

  match @listener.press(event, @available) else return {
    :undo => undo()
    :redo => studio.redo_change()
    :print => print_guides()
    :help => show_help(true)
    :cancel => cancel()
    :finish => pen.finish()
    :delete => selection.remove()
    :point => Window.focus("crosshair-keys")
    :tool(kind) => pen.pick_up(kind)
    :nudge(x, y) =>
      selection.change(shape => shape.moved(Point { x: x * mm / 2, y: y * mm / 2 }, studio.panel))
    :next => bench.next()
    :back => bench.back()
    :play => bench.play_or_pause()
  }
}

// A key that's held down would begin a flagged cut before she could read the flag.
fn would_overrun_flag(event: KeyEvent, is_at_flag: Bool) -> Bool {
  goes_on = event.key is "ArrowRight" | "Enter" | "p" | "P" and not event.in_text_field
  event.repeat and goes_on and is_at_flag
}

pub live can_undo = not pen.corners.is_empty() or studio.can_undo

pub fn undo() {
  if pen.corners.is_empty() { studio.undo_change() } else { pen.take_back_corner() }
}

pub fn show_help(is_shown: Bool) { @shows_help = is_shown }

// A shape whose drag is canceled stays selected.
fn cancel() {
  if hand.held is none { selection.select(none) }
  pen.cancel()
}

action print_guides() {
  skip if running

  // A field hands on what she has typed when it loses the focus, but not when it's removed.
  Window.focus_match("[role=tab]", Int(room.Mode.guides))
  await next_draw()
  room.enter(:guides)
  await next_draw()
  Window.print()
}
