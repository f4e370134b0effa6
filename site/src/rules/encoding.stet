// Reads a file's bytes as text.

// What Windows-1252 has at 0x80 to 0x9f, where it departs from Latin-1.
const windows_extras = "€\u{81}‚ƒ„…†‡ˆ‰Š‹Œ\u{8d}Ž\u{8f}\u{90}‘’“”•–—˜™š›œ\u{9d}žŸ"

// Excel saves Windows-1252 unless it's asked for UTF-8.
pub fn text_of(file: [u8]) -> Text {
  if file.utf8() is some(text) { return text }
  extras = windows_extras.chars.list()
  var text = ""
  for byte in file {
    text.push_char(if byte is 0x80..=0x9f { extras[byte - 0x80] } else { Char(byte) })
  }

  text
}

expect windows_extras.char_count() == 32
