// Draws the roads that the voice believes in, over a sketch of the lake that it has never heard of.
import ./atlas { Place, Stretch }

const width = 74
const height = 21

// Returns a column and a row.
table position(place: Place) -> (Int, Int) {
  :tower    => (26, 0)
  :quarry   => (60, 3)
  :orchard  => (38, 4)
  :chapel   => (16, 5)
  :mill     => (4, 10)
  :island   => (38, 10)
  :dam      => (70, 10)
  :pub      => (16, 15)
  :boatyard => (60, 15)
  :village  => (38, 16)
  :farm     => (30, 20)
}

fn is_in_ellipse(x: Int, y: Int, half_width: Int, half_height: Int) -> Bool {
  (x * half_height).pow(2) + (y * half_width).pow(2) <= (half_width * half_height).pow(2)
}

fn is_lake(column: Int, row: Int) -> Bool {
  is_in_ellipse(2 * column - 76, 2 * row - 20, 60, 9)
    and not is_in_ellipse(2 * column - 76, 2 * row - 20, 14, 3)
}

// Returns the cell that's `step` of `steps` along a stretch.
fn point_on(stretch: Stretch, step: Int, steps: Int) -> (Int, Int) {
  (a, b) = (position(stretch.a), position(stretch.b))
  (between(a.0, b.0, step, steps), between(a.1, b.1, step, steps))
}

fn between(from: Int, to: Int, step: Int, steps: Int) -> Int {
  (2 * (from * (steps - step) + to * step) + steps) / (2 * steps)
}

type Canvas { rows: List<List<u8>> }

// Centers the text on a cell.
fn Canvas.write(edit self, cell: (Int, Int), text: Str) {
  for i, byte in text.bytes { @rows[cell.1][cell.0 - text.size / 2 + i] = byte }
}

// `splashes` has a stretch for each motorist who's in the water.
pub fn draw(roads: [Stretch], splashes: [Stretch], here: Place) -> Text {
  var canvas = Canvas { rows: List.filled(height, List.filled(width, u8(' '))) }
  for row in 0..height {
    for column in 0..width {
      if is_lake(column, row) and (column + row) % 2 == 0 { canvas.write((column, row), "~") }
    }
  }

  for road in roads {
    (a, b) = (position(road.a), position(road.b))
    steps = max((a.0 - b.0).abs(), (a.1 - b.1).abs())
    for step in 0..=steps { canvas.write(point_on(road, step, steps), "#") }
  }

  for stretch in Stretch.all {
    count = splashes.count(splash => splash == stretch)
    if count > 0 { canvas.write(point_on(stretch, 1, 2), "({count})") }
  }

  for place in Place.all {
    label = place.name.upper_ascii()
    canvas.write(position(place), if place == here { "[{label}]" } else { " {label} " })
  }

  picture = canvas.rows.map(row => copy row.utf8_lossy().trim_end()).join("\n")
  "{picture}\n# a road, says the voice   ~ water   (2) motorists in it   [YOU]"
}

test "every place stays legible, whatever is drawn" (
  roads: List<Stretch>,
  splashes: List<Stretch>,
  here: Place,
) {
  picture = draw(roads, splashes, here)
  expect Place.all.all(place => picture.contains(place.name.upper_ascii()))
  expect picture.contains("[{here.name.upper_ascii()}]")
  expect picture.lines().all(line => line.size < 80)
}

test "each road and each splash shows" {
  stretch = each(Stretch.all)
  others = Stretch.all.filter(other => other != stretch)
  expect draw(Stretch.all, [], :dam).count("#") > draw(others, [], :dam).count("#")
  expect draw(Stretch.all, List.filled(24, stretch), :dam).contains("(24)")
}
