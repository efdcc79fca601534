// The characters that don't show, copied from Unicode's lists and not from the server's library.

const white_space: List<(u32, u32)> = [
  (0x9, 0xd),
  (0x20, 0x20),
  (0x85, 0x85),
  (0xa0, 0xa0),
  (0x1680, 0x1680),
  (0x2000, 0x200a),
  (0x2028, 0x2029),
  (0x202f, 0x202f),
  (0x205f, 0x205f),
  (0x3000, 0x3000),
]

const control: List<(u32, u32)> = [(0x0, 0x1f), (0x7f, 0x9f)]

const default_ignorable: List<(u32, u32)> = [
  (0xad, 0xad),
  (0x34f, 0x34f),
  (0x61c, 0x61c),
  (0x115f, 0x1160),
  (0x17b4, 0x17b5),
  (0x180b, 0x180f),
  (0x200b, 0x200f),
  (0x202a, 0x202e),
  (0x2060, 0x206f),
  (0x3164, 0x3164),
  (0xfe00, 0xfe0f),
  (0xfeff, 0xfeff),
  (0xffa0, 0xffa0),
  (0xfff0, 0xfff8),
  (0x1bca0, 0x1bca3),
  (0x1d173, 0x1d17a),
  (0xe0000, 0xe0fff),
]

// The first and last code point of each range.
const ranges: List<(u32, u32)> = white_space + control + default_ignorable

pub fn has(c: Char) -> Bool { ranges.any(((first, last)) => first <= Int(c) <= last) }

// One of those characters, in a form that a test can draw.
pub data Invisible { range: u8, offset: u16 }

pub fn Invisible.char(self) -> Char {
  (first, last) = ranges[Int(@range) % ranges.size]
  Char.of(first + u32(@offset) % (last - first + 1)) else panic("no range has a surrogate")
}
