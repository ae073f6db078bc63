// SVG doesn't wrap or shrink text, so a line is fitted to its card by a guess at its width.
import ../rules/direction
import ./layout { card_width }

const room = card_width - 16
const smallest_name = 11

// In hundredths of the font's size, and a little generous.
fn letter_width(letter: Char) -> Int {
  match letter {
    'M' | 'W' | 'm' | 'w' => 100
    'A'..='Z' => 76
    ' ' | ',' | '.' | '/' | '\'' | 'f' | 'i' | 'j' | 'l' | 't' => 34
    '\u{0}'..='\u{24f}' => 56
    _ if direction.is_isolate(letter) => 0
    else => 100
  }
}

fn width(text: Str) -> Int {
  var total = 0
  for letter in text.chars { total += letter_width(letter) }

  total
}

pub fn font_size(text: Str, largest: Int) -> Int {
  (room * 100 / max(width(text), 1)).clamp(1, largest)
}

pub fn name_size(name: Str) -> Int { font_size(shortened(name), 16) }

// A name is cut short before it gets too small to read. A figure never is.
pub fn shortened(name: Str) -> Text {
  limit = room * 100 / smallest_name
  if width(name) <= limit { return name }

  var kept = ""
  for letter in name.chars {
    if width("{kept}{letter}…") > limit { break }
    kept.push_char(letter)
  }

  "{kept}…"
}

pub fn pixels(text: Str, size: Int) -> Int { width(text) * size / 100 }
