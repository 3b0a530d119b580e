import test_tabs { BrowserTab, css, wait }
import ../rules/geometry { crossings, in_mm }
import ../rules/helpers { box, by_shape, channel, design_of }
import ../rules/shape { Shape }
import ../visitor {
  colors_at, crowded, green, loops_in, open_steps, red, steps_done, window, yellow,
}

with test_tabs

fn heading(tab: BrowserTab) -> List<Text> { tab.texts(css(".step .count, .step h2")) }

fn take_step(tab: BrowserTab) {
  tab.click("Next step")
  wait(2s)
}

test "each step changes the face as its words say" {
  tab = open_steps(window())

  // These are in the red hem, in the channel, in the yellow hem and in the window.
  places = [46.0, 48.5, 51.0, 60.0]
  expect heading(tab) == ["Next: step 1 of 6", "Cut “Window” in layer 1"]
  expect tab.is_visible(
    "Lift the red cloth and cut it alone along the marked line, to show the yellow below."
  )
  expect colors_at(tab, places, 65) == [red, red, red, red]
  take_step(tab)
  expect tab.is_visible("Roll 2 mm of the red edge under with the needle, back to the marked line.")
  expect colors_at(tab, places, 65) == [red, yellow, yellow, yellow]
  take_step(tab)

  // Four sides of 30 mm and a circle of radius 5 mm come to 151 mm.
  expect tab.is_visible("Hem 16 cm of fold with small stitches in red thread.")
  expect colors_at(tab, places, 65) == [yellow, yellow, yellow, yellow]
  expect tab.count(css(`.stitches:not([d=""])`)) == 0
  take_step(tab)
  expect tab.count(css(`.stitches:not([d=""])`)) == 1
  take_step(tab)
  expect heading(tab) == ["Next: step 5 of 6", "Fold “Window” in layer 2"]
  expect colors_at(tab, places, 65) == [yellow, yellow, yellow, green]
  take_step(tab)
  take_step(tab)
  expect colors_at(tab, places, 65) == [yellow, yellow, green, green]
  expect heading(tab) == ["All 6 steps are done", "The mola is finished"]
    and tab.is_disabled("Next step")
}

// Each layer's holes and stitches as the face draws them, from the top cloth down.
fn layers_drawn(tab: BrowserTab) -> List<(Text?, Text?)> {
  [0, 1, 2, 3].list().map(layer => {
    cloth = "#face .cloth[data-layer=\"{layer}\"]"
    (tab.attribute(css(cloth), "d"), tab.attribute(css("{cloth} + .stitches"), "d"))
  })
}

fn layers_changed(tab: BrowserTab) -> Text {
  var changed = ""
  for steps in 1..=15 {
    before = layers_drawn(tab)
    tab.type("Steps done", "{steps}")
    for layer, after in layers_drawn(tab) {
      if after != before[layer] { changed.add("{layer}") }
    }
  }

  changed
}

test "each step changes its own layer on the face, and no other" {
  // The deeper shape is drawn second, and yet its lower cuts have to come last.
  tab = open_steps(design_of([box(20, 20, 30, 30, 2), box(40, 20, 50, 30, 3)]))
  expect layers_changed(tab) == "000000111111222" and tab.is_visible("The mola is finished")
}

test "shape by shape too, each step changes its own layer and no other" {
  tab = open_steps(by_shape(design_of([box(20, 20, 30, 30, 2), box(40, 20, 50, 30, 3)])))
  expect layers_changed(tab) == "000111000111222" and tab.is_visible("The mola is finished")
}

test "rewinding puts the cloth back" {
  tab = open_steps(window())
  tab.type("Steps done", "4")
  expect colors_at(tab, [60.0], 65) == [green]
  tab.click("Back")
  expect colors_at(tab, [60.0], 65) == [yellow]
  tab.click("Rewind to the start")
  expect colors_at(tab, [60.0], 65) == [red] and tab.is_disabled("Back")
  tab.click("Sew Window in layer 2")
  expect heading(tab) == ["Next: step 6 of 6", "Sew “Window” in layer 2"]
}

test "going back in the middle of a step undoes just that step, and stops" {
  tab = open_steps(window())
  take_step(tab)
  tab.click("Next step")
  wait(500ms)
  expect heading(tab)[0] == "Now: step 2 of 6"
  tab.click("Back")
  wait(3s)
  expect heading(tab)[0] == "Next: step 2 of 6"
}

test "playing stops before each flagged cut, and pausing finishes the step" {
  tab = open_steps(crowded())
  tab.click("Play")
  wait(600ms)
  tab.click("Pause")
  wait(5s)
  expect heading(tab)[0] == "Next: step 2 of 9"
  tab.click("Play")
  wait(20s)
  expect heading(tab) == ["Next: step 4 of 9", "Cut “Left” in layer 1"]
  expect colors_at(tab, [30.0], 30) == [red] and tab.is_visible("Cut anyway")
  tab.click("Play")
  wait(20s)
  expect heading(tab)[0] == "Next: step 7 of 9"
}

test "hurried clicks don't run past a flag before it's shown" {
  tab = open_steps(crowded())
  for _ in 0..4 { tab.click("Next step") }
  wait(5s)
  expect heading(tab)[0] == "Next: step 4 of 9"
  tab.click("Cut anyway")
  wait(2s)
  expect colors_at(tab, [30.0], 30) == [yellow]
}

test "holding the arrow stops at a flag" {
  tab = open_steps(crowded())
  tab.focus("Next step")
  tab.key_down("right")
  for _ in 0..12 { tab.key_repeat("right") }
  wait(2s)
  expect heading(tab)[0] == "Next: step 4 of 9"
}

test "whatever key she holds, only a fresh press begins a flagged cut" {
  set_time_limit(120s)
  tab = open_steps(crowded())
  if each(false, true) { tab.set_reduced_motion(true) }
  (control, key) = each(
    (".next", "enter"),
    (".play", "enter"),
    (".play", "p"),
    (".timeline input", "right"),
    (".timeline input", "up"),
    (".timeline input", "pageup"),
  )

  tab.type("Steps done", "2")
  tab.focus(css(control))
  tab.key_down(key)
  for _ in 0..3 {
    wait(2s)
    tab.key_repeat(key)
  }

  tab.key_up(key)
  expect heading(tab)[0] == "Next: step 4 of 9" and colors_at(tab, [30.0], 30) == [red]
  expect tab.texts(css(".flags strong")) == ["2 mm strip in layer 1, red"]
  tab.press(key)
  wait(2s)
  expect colors_at(tab, [30.0], 30) == [yellow]
}

test "no key that's held on any control gets past a flag, even in long strides" {
  set_time_limit(240s)

  // There are 30 steps, of which the 13th and the 16th are flagged. Page Up takes three at a time.
  lefts = [10.0, 30.0, 50.0, 70.0, 90.0, 102.0, 130.0, 150.0, 170.0, 190.0]
  tab = open_steps(design_of(lefts.map(left => box(left, 20, left + 10.0, 30, 1))))
  tab.set_reduced_motion(true)
  control = each(".next", ".play", ".timeline input", "#crosshair-keys")
  var overrunning = List<Text>()
  for key in ["enter", "space", "p", "left", "right", "up", "down", "pageup", "pagedown", "end"] {
    tab.type("Steps done", "7")
    tab.focus(css(control))
    tab.key_down(key)
    pressed = steps_done(tab)
    for _ in 0..6 {
      wait(1200ms)
      tab.key_repeat(key)
    }

    tab.key_up(key)
    wait(1200ms)
    if steps_done(tab) > max(pressed, 12) { overrunning.push(key) }
  }

  expect overrunning == []
}

test "a key that's held on the timeline goes on as far as the flag" {
  tab = open_steps(crowded())
  key = each("up", "pageup")
  tab.focus("Steps done")
  tab.key_down(key)
  for steps in [2, 3, 3] {
    tab.key_repeat(key)
    expect steps_done(tab) == steps
  }
}

test "an island is basted before it's cut free" {
  tab = open_steps(design_of([box(50, 50, 80, 80, 0, channels: [channel(5, 1)])]))
  expect tab.has_text(css(".instruction"), "Baste the 1 island that this cut sets free.")
}

test "a blank panel has no steps" {
  tab = open_steps(design_of([]))
  expect tab.is_visible("Nothing to cut yet")
    and tab.is_disabled("Play")
    and tab.is_disabled("Next step")
}

test "shapes that run together are one cut, which names them all" {
  tab = open_steps(design_of([
    box(50, 50, 80, 80, 1),
    Shape { ..box(70, 60, 120, 70, 1), name: "Arm" },
  ]))
  expect heading(tab) == ["Next: step 1 of 3", "Cut “Box” in layer 1"]
  expect tab.has_text(css(".instruction"), "The line also follows “Arm”.")
}

test "the marked line is the cutting line for a cut, and the fold after that" {
  tab = open_steps(window())
  for (steps, side) in [(0, "47 mm"), (1, "45 mm"), (3, "52 mm"), (5, "50 mm")] {
    tab.type("Steps done", "{steps}")
    expect loops_in(tab, ".chalk").map(line => in_mm(crossings(line, 6500).min() else never))
      == [side]
  }
}

test "the timeline and the list point out the flagged cuts" {
  tab = open_steps(crowded())
  expect [1, 2, 3].map(n => tab.count(css(".track .flagged:nth-child({n})"))) == [0, 1, 1]
  expect tab.texts(css(".cut-steps li:has(.badge) .name")) == ["Left narrow", "Right narrow"]
}
