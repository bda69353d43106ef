// Reads a saved PNG, so that a test can look at its pixels. It knows only what a canvas writes.
import gzip
import test_tabs { TestColor }

pub type Picture {
  pub readonly width: Int,
  pub readonly height: Int,
  channels: Int,
  bytes: List<u8>,
}

pub fn Picture.new(png: [u8]) -> Picture {
  if png[24] != 8 or png[25] is not 2 | 6 or png[28] != 0 { panic("it's plain 8-bit RGB or RGBA") }
  (width, height, channels) = (number(png, 16), number(png, 20), if png[25] == 6 { 4 } else { 3 })
  var packed = List<u8>(), at = 8
  while at < png.size {
    size = number(png, at)
    if png[at + 4..at + 8] == "IDAT".bytes { packed.extend(png[at + 8..at + 8 + size]) }
    at += size + 12
  }

  lines = gzip.decompress(packed, format: :zlib) catch e { panic("it's damaged: {e}") }
  Picture { width, height, channels, bytes: unfiltered(lines, width * channels, channels) }
}

pub fn Picture.color_at(self, x: Int, y: Int) -> TestColor {
  at = (y * @width + x) * @channels
  alpha = if @channels == 4 { @bytes[at + 3] } else { 255 }
  TestColor { r: @bytes[at], g: @bytes[at + 1], b: @bytes[at + 2], a: alpha }
}

fn number(png: [u8], at: Int) -> Int { png.be32(at) else panic("it's cut short") }

// Each line has how far its bytes are from a guess, after one that says how they were guessed.
fn unfiltered(lines: [u8], stride: Int, channels: Int) -> List<u8> {
  var bytes = List<u8>()
  for y, line in lines.chunks(stride + 1) {
    for x in 0..stride {
      left: Int = if x >= channels { bytes[bytes.size - channels] } else { 0 }
      above: Int = if y > 0 { bytes[bytes.size - stride] } else { 0 }
      corner: Int = if x >= channels and y > 0 { bytes[bytes.size - stride - channels] } else { 0 }
      guess = match line[0] {
        0 => 0
        1 => left
        2 => above
        3 => (left + above) / 2
        else => [left, above, corner].min_by(it => (left + above - corner - it).abs()) else 0
      }

      bytes.push(u8.wrap(guess + line[x + 1]))
    }
  }

  bytes
}
