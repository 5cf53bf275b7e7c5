// Notices a code that was saved in another encoding than its kind, which is always UTF-8.
import ../breaklines

// A code in another encoding would fail to match its kind, and so lose its breakline. A few are
// valid UTF-8 by chance, such as VÝŠKA in Windows-1252, and only the kind gives those away.
pub fn is_saved_as_utf8(code: [u8], kinds: [Text]) -> Bool {
  code.is_ascii()
    or (code.utf8() is not none and not breaklines.matches_any(from_windows_1252(code), kinds))
}

// What the bytes from 0x80 to 0x9f stand for. Any other is the character with its own number.
const windows_1252_extras = "€\u{81}‚ƒ„…†‡ˆ‰Š‹Œ\u{8d}Ž\u{8f}\u{90}‘’“”•–—˜™š›œ\u{9d}žŸ".char_list()

fn from_windows_1252(bytes: [u8]) -> Text {
  var text = ""
  for byte in bytes {
    text.push_char(if byte is 0x80..=0x9f { windows_1252_extras[byte - 0x80] } else { Char(byte) })
  }

  text
}
