// The simplified set of ways in which the gong can vibrate, lowest note first.
//
// Each pattern is one standing wave of a round plate, or two of the same wavelength that ring as
// one. A wave with n diameters is J_n(wave_number × radius) × cos(n × bearing). The second wave is
// `blend` times as strong as the first. The patterns are named for the figures that they draw.
import ./bessel

pub table Pattern | title: Str       | wave_number: F64 | first: Size | second: Size | blend: F64 {
  bun             | "Hot cross bun"  | 3.4              | 2           | 0            | 0.0
  pie             | "Sliced pie"     | 4.6              | 3           | 0            | 0.0
  guest           | "Startled guest" | 7.0              | 0           | 3            | 1.5
  starfish        | "Starfish"       | 7.5              | 0           | 5            | -1.2
  knot            | "Garlic knot"    | 8.6              | 0           | 4            | 1.7
  pretzel         | "Pretzel"        | 8.8              | 2           | 4            | 1.0
  lemon           | "Lemon slice"    | 9.1              | 4           | 12           | 1.0
  onion           | "Onion"          | 9.7              | 0           | 0            | 0.0
  waffle          | "Waffle"         | 10.4             | 2           | 6            | 1.0
  tomato          | "Tomato"         | 11.1             | 0           | 5            | 1.5
  poacher         | "Egg poacher"    | 11.4             | 0           | 6            | 2.0
  peanuts         | "Peanuts"        | 11.6             | 1           | 5            | 1.0
  ravioli         | "Ravioli"        | 12.3             | 2           | 6            | -1.0
  anise           | "Star anise"     | 12.5             | 0           | 7            | 1.6
  blossom         | "Squash blossom" | 12.7             | 4           | 8            | 1.0
  sunflower       | "Sunflower"      | 13.0             | 0           | 10           | 1.7
  apple           | "Apple core"     | 14.0             | 5           | 10           | 1.0
  lotus           | "Lotus root"     | 15.5             | 0           | 9            | 1.6
  doily           | "Doily"          | 16.0             | 4           | 12           | 1.0
  cake            | "Wedding cake"   | 17.2             | 0           | 10           | 1.5
}

// The pitch in hertz. A real plate's goes as the square of the wave number, but that would make the
// finest patterns painful to hear.
pub fn Pattern.pitch(self) -> F64 { 24.0 * @wave_number.pow(1.25) }

// How far each of a pattern's two waves swings, all round a circle.
pub data Swing { first: F64, second: F64 }

// A true plate barely moves in wide patches, where no seed would ever stir. So the waves are
// divided by their envelope, which evens out the shaking and leaves the still lines where they are.
pub fn Pattern.swing_at(self, radius: F64) -> Swing {
  x = @wave_number * radius
  first = bessel.j(@first, x)
  second = @blend * bessel.j(@second, x)
  slopes = bessel.slope(@first, x).hypot(@blend * bessel.slope(@second, x))
  envelope = first.hypot(second).hypot(slopes).hypot(0.003)
  Swing { first: first / envelope, second: second / envelope }
}

// How far the metal rises at a bearing on that circle, at the top of a beat. It's negative where
// the metal dips, and zero on a still line.
pub fn Pattern.rise(self, swing: Swing, bearing: F64) -> F64 {
  swing.first * (F64(@first) * bearing).cos() + swing.second * (F64(@second) * bearing).cos()
}
