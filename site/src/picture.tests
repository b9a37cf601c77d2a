import test_tabs { BrowserTab, TestColor, becomes_true, css, wait }
import ./driving { canvas, color, open_bare_gong, open_gong, pixel_at, point, pour, status, tap }
import ./grain { Kind }
import ./outline
import ./patterns { Pattern }
import ./photos { Photo }
import ./point as geometry { Point }
import ./shape { Shape }

with test_tabs

// Brass is never as dark as a poppy seed, or as blue as salt.
fn is_grain(pixel: TestColor) -> Bool { pixel.r < 100 or pixel.b > 150 }

fn has_grain(tab: BrowserTab, x: F64, y: F64) -> Bool { is_grain(color(tab, x, y)) }

// Tries twenty places along a straight line out from the middle.
fn grains_toward(tab: BrowserTab, x: F64, y: F64) -> Int {
  List.filled_by(20, i => 0.45 + 0.02 * F64(i)).count(far => has_grain(tab, far * x, far * y))
}

test "rubbing at 3 o’clock piles grains along the diagonals, and bares the metal between" {
  set_time_limit(2m)
  tab = open_gong()
  tap(tab, 1.0, 0.0)
  wait(8s)
  expect grains_toward(tab, 0.7, 0.7) > 10 and grains_toward(tab, 0.7, -0.7) > 10
  expect grains_toward(tab, 1.0, 0.0) + grains_toward(tab, 0.0, -1.0) <= 1
}

test "the shaking shows red where the metal moves, and not on a still line" {
  tab = open_gong()
  tab.click("Clear away")
  tap(tab, 1.0, 0.0)
  wait(1s)
  (moving, still) = (color(tab, 0.0, 0.8), color(tab, 0.5, 0.5))
  tab.click("Show the shaking")
  wait(100ms)
  expect color(tab, 0.0, 0.8).g < moving.g - 40
  expect color(tab, 0.5, 0.5).g > still.g - 10
}

test "the picture is saved as a PNG" {
  tab = open_gong()
  wait(100ms)
  tab.click("Save a picture")
  wait(500ms)
  [file] = tab.downloads() else panic("there's one download")
  expect file.name == "stampede-on-the-gong.png" and file.body[1..4] == "PNG".bytes
  expect file.body.size > 100_000
}

test "the bow is painted at its notch, and backs away when it's lifted" {
  tab = open_gong()
  tab.click("Clear away")
  tap(tab, 1.0, 0.0)
  wait(500ms)
  expect color(tab, 1.022, 0.12).b > 150 and color(tab, -1.022, 0.12).b < 60
  tab.click("Lift the bow")
  wait(500ms)
  expect color(tab, 1.022, 0.12).b < 60 and color(tab, 1.082, 0.12).b > 150
}

test "a hint chalks the figure's own lines on the gong" {
  tab = open_gong()
  tab.click("Clear away")
  tab.click("Hot cross bun")
  wait(100ms)
  for far in [0.2, 0.4, 0.6] {
    expect color(tab, far, far).b > 110 and color(tab, far, 0.0).b < 110
  }
}

fn upside_down(place: Point) -> Point { Point { x: place.x, y: -place.y } }

// About twenty places on a pattern's still lines, each of whose mirror images is well off them.
fn lopsided_places(pattern: Pattern) -> List<Point> {
  shape = Shape(pattern)
  places = outline.still_lines(shape)
    .map(stroke => stroke.from)
    .filter(place => place.length() < 0.85 and shape.rise_at(upside_down(place)).abs() > 0.5)
  places.chunks(places.size / 20).map(run => run[0])
}

test "the star anise is painted the right way up" {
  set_time_limit(2m)
  tab = open_gong()
  wait(4s)
  places = lopsided_places(:anise)
  expect 2 * places.count(place => has_grain(tab, place.x, place.y)) > places.size
  expect places.count(place => has_grain(tab, place.x, -place.y)) <= 1
}

test "a hint's lines, and the red of the shaking, are the right way up" {
  tab = open_bare_gong()
  places = lopsided_places(:anise)
  tab.click("Star anise")
  wait(100ms)
  expect 2 * places.count(place => color(tab, place.x, place.y).b > 120) > places.size
  expect places.all(place => color(tab, place.x, -place.y).b <= 120)

  tab.click("Put away")
  tab.click("Rub the rim")
  wait(1s)
  bare = places.map(place => (color(tab, place.x, place.y), color(tab, place.x, -place.y)))
  tab.click("Show the shaking")
  wait(100ms)
  for i, place in places {
    expect color(tab, place.x, place.y).g > bare[i].0.g - 15
    expect color(tab, place.x, -place.y).g < bare[i].1.g - 20
  }
}

// Salt is white, a poppy seed is blue-black, and a peppercorn is dark brown.
fn kind_at(tab: BrowserTab, x: F64, y: F64) -> Kind? {
  pixel = color(tab, x, y)
  if pixel.b > 200 { return :salt }
  if pixel.r >= 100 { return none }
  if pixel.b > pixel.r { :poppy } else { :pepper }
}

// What's painted at nine pixels within a pour's reach of a place.
fn kinds_around(tab: BrowserTab, x: F64, y: F64) -> List<Kind> {
  steps = [-0.02, 0.0, 0.02]
  steps.flat_map(right => steps.filter_map(down => kind_at(tab, x + right, y + down)))
}

test "each jar leaves a heap of its own color where it's held, and wherever it's carried" {
  (jar, kind) = each(("Poppy", Kind.poppy), ("Salt", Kind.salt), ("Pepper", Kind.pepper))
  tab = open_bare_gong()
  tab.click(jar)
  point(tab, 0.5, -0.3)
  tab.pointer_down()
  wait(1500ms)
  point(tab, -0.2, 0.7)
  wait(1500ms)
  tab.pointer_up()
  for (x, y) in [(0.5, -0.3), (-0.2, 0.7)] {
    expect kinds_around(tab, x, y).count(seen => seen == kind) >= 6
    for (other_x, other_y) in [(-x, y), (x, -y), (-x, -y), (y, x)] {
      expect kinds_around(tab, other_x, other_y).is_empty()
    }
  }
}

test "poppy seeds that miss the gong show blue on the cloth, where they fell" {
  tab = open_bare_gong()
  tab.click("Poppy")
  point(tab, 0.0, 0.0)
  tab.pointer_down()
  point(tab, -0.8, 0.8)
  wait(1500ms)
  tab.pointer_up()
  expect color(tab, -0.8, 0.8).b > 150 and color(tab, -0.8, -0.8).b < 60
}

test "all five fingers are painted where they rest" {
  tab = open_bare_gong()
  places = [(-0.7, -0.3), (-0.4, -0.6), (0.1, -0.7), (0.5, -0.4), (0.7, 0.1)]
  for (x, y) in places { tap(tab, x, y) }
  wait(100ms)
  expect places.all(((x, y)) => color(tab, x, y).b > 230)
  tab.click("Lift fingers")
  wait(100ms)
  expect places.all(((x, y)) => color(tab, x, y).b < 150)
}

test "the bow is painted at the top for 12 o’clock, and at the bottom for 6" {
  tab = open_bare_gong()
  y = each(-1.022, 1.022)
  tap(tab, 0.0, y)
  wait(500ms)
  expect color(tab, 0.12, y).b > 150 and color(tab, 0.12, -y).b < 60
}

// The blue of twelve pixels in a row, from a place to 0.3 on its right.
fn blues_beside(tab: BrowserTab, x: F64, y: F64) -> List<Int> {
  List.filled_by(12, i => color(tab, x + 0.025 * F64(i + 1), y).b)
}

test "a blow's ripples spread from where the mallet lands, and then go" {
  tab = open_bare_gong()
  tab.click("Mallet")
  wait(100ms)
  (near, mirrored) = (blues_beside(tab, 0.4, -0.4), blues_beside(tab, 0.4, 0.4))
  tap(tab, 0.4, -0.4)
  wait(100ms)
  expect blues_beside(tab, 0.4, -0.4).sum() > near.sum() + 100
  expect blues_beside(tab, 0.4, 0.4) == mirrored
  wait(600ms)
  expect blues_beside(tab, 0.4, -0.4) == near
}

test "a saved picture has grains where the page has them, and the cloth in its corners" {
  set_time_limit(3m)
  tab = open_gong()
  tab.click("Startled guest")
  tab.click("Set it up for me")
  wait(5s)
  tab.click("Lift the bow")
  expect becomes_true(10s, () => status(tab).starts_with("The bow is lifted."))
  tab.click("Save a picture")
  wait(500ms)
  photo = Photo(tab.downloads()[0])
  side = photo.width
  expect photo.height == side and F64(side) == tab.bounding_box(css(canvas)).width

  on_lines = lopsided_places(:guest)
  var saved = List<TestColor>()
  for place in on_lines + on_lines.map(upside_down) {
    (left, top) = pixel_at(tab, place.x, place.y)
    pixel = photo.color_at(left.to_int_clamped(0, side), top.to_int_clamped(0, side))
    expect pixel == color(tab, place.x, place.y)
    saved.push(pixel)
  }

  expect 2 * saved[..on_lines.size].count(is_grain) > on_lines.size
  expect saved[on_lines.size..].count(is_grain) <= 1
  for (column, row) in [(0, 0), (side - 1, 0), (0, side - 1), (side - 1, side - 1)] {
    expect photo.color_at(column, row) == TestColor { r: 0x1c, g: 0x38, b: 0x31, a: 255 }
  }
}

// How far down the grains on the gong's right half are painted, on average, in pixels. Each pixel
// counts by how far it has gone from the bare brass toward the grains' own green.
fn depth_of_grains(photo: Photo, bare: Photo, green: Int) -> F64 {
  var total = 0.0, moment = 0.0
  side = photo.width
  for row in side / 4..side * 3 / 4 {
    for column in side / 2..side * 4 / 5 {
      brass = bare.color_at(column, row).g
      cover = F64(photo.color_at(column, row).g - brass) / F64(green - brass)
      total += cover
      moment += cover * F64(row)
    }
  }

  moment / total
}

// A hopping grain's place moves at a steady pace. So if it were painted there, as a resting one is,
// each frame would show it half way between the frame before and the frame after.
test "a grain in the middle of a hop is painted above its place" {
  set_time_limit(5m)
  (jar, green, step) = each(("Pepper", 0x17, 100ms), ("Poppy", 0x1a, 50ms), ("Salt", 0xfa, 50ms))
  tab = open_bare_gong()
  wait(100ms)
  tab.click("Save a picture")
  pour(tab, jar, 1, 0.36, 0.0)

  // The blow's ripples stay on the left half. The grains take off in the frame after it.
  tab.click("Mallet")
  tap(tab, -0.8, 0.0)
  for time in [50ms, step, step] {
    wait(time)
    tab.click("Save a picture")
  }

  [bare, before, middle, after] =
    tab.downloads().map(file => Photo(file)) else panic("four pictures were saved")
  depths = [before, middle, after].map(photo => depth_of_grains(photo, bare, green))
  expect depths[1] < (depths[0] + depths[2]) / 2.0 - 1.5
}

test "in slow motion a blow's ripples go through the same pictures, in four times as long" {
  set_time_limit(2m)
  tab = open_bare_gong()
  tab.click("Mallet")
  wait(100ms)
  bare = blues_beside(tab, 0.4, -0.4)
  tap(tab, 0.4, -0.4)
  wait(100ms)
  rippled = blues_beside(tab, 0.4, -0.4)
  wait(600ms)
  tab.press("t")
  tap(tab, 0.4, -0.4)
  wait(400ms)
  expect blues_beside(tab, 0.4, -0.4) == rippled and rippled != bare
  wait(2100ms)
  expect blues_beside(tab, 0.4, -0.4) == bare
}

test "in slow motion the bow comes to its notch as promptly" {
  tab = open_bare_gong()
  tab.press("t")
  tap(tab, 0.0, 1.022)
  wait(500ms)
  expect color(tab, 0.12, 1.022).b > 150
}

// As above, this follows one peppercorn's first hop. Slow motion is turned on while it's in the
// air.
test "in slow motion a grain carries on from where it is, and moves in every frame" {
  set_time_limit(5m)
  tab = open_bare_gong()
  wait(100ms)
  tab.click("Save a picture")
  pour(tab, "Pepper", 1, 0.36, 0.0)
  tab.click("Mallet")
  tap(tab, -0.8, 0.0)
  for frame in 0..5 {
    if frame == 2 { tab.press("t") }
    wait(50ms)
    tab.click("Save a picture")
  }

  photos = tab.downloads().map(file => Photo(file))
  depths = photos[1..].map(photo => depth_of_grains(photo, photos[0], 0x17))
  rises = List.filled_by(4, i => depths[i] - depths[i + 1])
  expect rises[1..].all(rise => rises[0] / 5.0 < rise < rises[0] / 3.0)
}
