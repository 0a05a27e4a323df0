import ./viewer { Drawing, Font, Mark }

test "no ASCII character is wider in Arial than it's measured to be, bold or not" {
  is_bold = each(false, true)
  for code in 32..127 {
    text = "{Char(u8(code))}"
    mark = Mark { ..Drawing("<text/>").marks()[0], text, font: Font { size: 100.0, is_bold } }
    expect mark.area().width() <= text_width(text, 100.0)
  }
}

test "an accent takes no room, and a wide character takes at least a square" {
  expect text_width("Mühle, Ŵ", 10.0) == text_width("Muhle, W", 10.0)
  expect text_width(each("峠", "한", "Щ", "→", "🚐"), 10.0) >= 10.0
}

test "a text is cut short only if it's too wide, and then says so" {
  expect shortened("12345", 100.0, 281.0) == "12345" and shortened("12345", 100.0, 279.0) == "123…"
}

test "a line ends between phrases, or else between words, or else between letters" {
  expect wrap(["1", "22", "3 4"], 10.0, 31.0) == ["1 22", "3 4"]
  expect wrap(["1", "22 333 4"], 10.0, 31.0) == ["1 22", "333 4"]
  expect wrap(["1234567", "8"], 10.0, 31.0) == ["12345", "67 8"]
}

test "a sentence's line ends between words or at a line feed, and never between letters" {
  expect wrap_sentence("1 22 1234567 8\n9", 10.0, 31.0) == ["1 22", "1234567", "8", "9"]
}
