import ./invisible

test "an id reads back" (id: EventId) { expect EventId.read("{id}") == id }

test "an id has only one spelling" {
  expect EventId.read("7-000000ff") == EventId { position: 7, tag: 255 }
  text = each("", "7", "7-ff", "07-000000ff", "7-000000FF", "0-000000ff")
  expect EventId.read(text) is none
}

test "of all the characters, just whitespace, controls and default-ignorables are blank" {
  for code in 0..0x110000 {
    c = Char.of(u32(code)) else continue
    expect is_blank("{c}") == invisible.has(c)
  }
}
