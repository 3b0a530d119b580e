import ./helpers { at, box, channel, design_of, sized }

fn colors(design: Design) -> List<Dye> {
  design.shapes[0].rings().map(ring => design.layers[ring.shows].dye)
}

fn striped() -> Design {
  design_of([box(20, 20, 60, 60, 3, channels: [channel(3, 2), channel(3, 1), channel(3, 0)])])
}

test "removing a cloth leaves the other channels their colors" {
  var design = striped()
  design.remove_layer(1)
  expect colors(design) == [:black, :green, :green, :red]
  design.remove_layer(3)
  expect colors(design) == [:green, :green, :green, :red]
  design.remove_layer(0)
  expect design.dyes() == [:red, :green]
}

test "a new cloth is a new color, goes underneath, and stops at five" {
  var design = striped()
  design.add_layer()
  design.add_layer()
  expect design.dyes() == [:red, :yellow, :green, :black, :maroon]
  expect colors(design) == colors(striped())
}

test "moving a cloth in the stack recolors the design" {
  var design = striped()
  design.move_layer(3, 0)
  expect colors(design) == [:green, :yellow, :red, :black]
}

test "the shape at a point is the one in front" {
  var design = design_of([box(20, 20, 60, 60, 1), box(40, 40, 80, 80, 2)])
  expect design.shape_at(at(50, 50)) == 2 and design.shape_at(at(90, 90)) is none
  design.raise(1, 1)
  expect design.shape_at(at(50, 50)) == 1
}

test "a design reads back from JSON, unless it breaks a limit" {
  text = json.encode(striped())
  expect from_json(text) == striped()
  expect from_json(text.replace(`"allowance":150`, `"allowance":0`)) is none
  expect from_json(text.replace(`"fill":3`, `"fill":4`)) is none
  expect from_json(text.replace(`"x":2000`, `"x":-1`)) is none
}

test "a file whose shapes share an id is renumbered" {
  design = design_of([box(20, 20, 60, 60, 1), box(40, 40, 80, 80, 2)])
  expect from_json(json.encode(design).replace(`"id":2,"name"`, `"id":1,"name"`)) == design
}

test "a design keeps its size in JSON, unless that's impossible or leaves a point off the panel" {
  design = design_of([box(20, 20, 390, 330, 1)], panel: sized(400, 330))
  text = json.encode(design)
  expect from_json(text) == design
  expect from_json(text.replace(`"width":40000`, `"width":39000`))?.panel == sized(390, 330)
  for width in [60_000, 50_100, 40_050, 38_900, 400, -40_000] {
    expect from_json(text.replace(`"width":40000`, "\"width\":{width}")) is none
  }

  expect from_json(text.replace(`"height":33000`, `"height":32900`)) is none
  least = json.encode(design_of([], panel: sized(60, 60)))
  expect from_json(least) is not none and from_json(least.replace("6000", "5900")) is none
}

test "a shape that's off the panel can't be added, or put in another's place" {
  var design = design_of([box(20, 20, 60, 60, 1)], panel: sized(100, 100))
  before = copy design
  stray = Shape { ..box(20, 20, 60, 100.01, 1), id: 1 }
  design.update(stray)
  expect design.add(stray) is none and design == before
}
