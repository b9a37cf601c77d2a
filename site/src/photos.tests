// Reads back the pictures that the page saves.
import gzip
import test_tabs { TestColor, TestFile }

// Each pixel has four bytes, which are red, green, blue and opacity.
pub type Photo { pub readonly width: Int, pub readonly height: Int, bytes: List<u8> }

// This reads only the kind of PNG that Chromium makes from a canvas.
pub fn Photo.new(file: TestFile) -> Photo {
  png = file.body
  expect png[1..4] == "PNG".bytes and png[24..29] == [8, 6, 0, 0, 0]
  (width, height) = (number_at(png, 16), number_at(png, 20))
  var packed = List<u8>(), at = 8
  while at < png.size {
    size = number_at(png, at)
    if png[at + 4..at + 8] == "IDAT".bytes { packed.extend(png[at + 8..at + 8 + size]) }
    at += size + 12
  }

  Photo { width, height, bytes: unfiltered(gzip.decompress(packed, format: :zlib), 4 * width) }
}

fn number_at(png: [u8], at: Int) -> Int { Int(png.be32(at) else panic("the PNG is cut short")) }

// Each row holds differences from a guess, and its first byte says how the guess is made.
fn unfiltered(rows: [u8], stride: Int) -> List<u8> {
  var bytes = List<u8>()
  for row in rows.chunks(stride + 1) {
    for i, difference in row[1..] {
      at = bytes.size
      left = if i >= 4 { Int(bytes[at - 4]) } else { 0 }
      above = if at >= stride { Int(bytes[at - stride]) } else { 0 }
      corner = if i >= 4 and at >= stride { Int(bytes[at - stride - 4]) } else { 0 }
      guess = match row[0] {
        0 => 0
        1 => left
        2 => above
        3 => (left + above) / 2
        else => [left, above, corner].min_by(near => (left + above - corner - near).abs()) else 0
      }

      bytes.push(u8.wrap(guess + Int(difference)))
    }
  }

  bytes
}

pub fn Photo.color_at(self, column: Int, row: Int) -> TestColor {
  at = 4 * (row * @width + column)
  TestColor { r: @bytes[at], g: @bytes[at + 1], b: @bytes[at + 2], a: @bytes[at + 3] }
}
