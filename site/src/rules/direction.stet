// A browser joins right-to-left text with the numbers, marks and other such text beside it, and
// turns the whole run round. Unicode's isolates, which aren't drawn, stop that at a name's ends.

// The name, ready to go among other words. One that can't disturb them is left plain.
pub fn set_apart(name: Str) -> Text {
  bare = without_isolates(name)
  for letter in bare.chars {
    if can_reorder(letter) { return "\u{2068}{bare}\u{2069}" }
  }

  bare
}

// A name that was pasted may have brought one, which would pair with ours.
pub fn without_isolates(name: Str) -> Text {
  var bare = ""
  for letter in name.chars {
    if not is_isolate(letter) { bare.push_char(letter) }
  }

  bare
}

pub fn is_isolate(letter: Char) -> Bool { letter is '\u{2066}'..='\u{2069}' }

// The blocks that Unicode keeps for right-to-left scripts, and its marks that set a direction.
fn can_reorder(letter: Char) -> Bool {
  match letter {
    '\u{590}'..='\u{8ff}' | '\u{fb1d}'..='\u{fdff}' | '\u{fe70}'..='\u{fefe}' => true
    '\u{10800}'..='\u{10fff}' | '\u{1e800}'..='\u{1efff}' => true
    '\u{200f}' | '\u{202a}'..='\u{202e}' => true
    else => false
  }
}

test set_apart {
  "Inês 李"                => "Inês 李"
  "דן"                     => "\u{2068}דן\u{2069}"
  "Ali علي"                => "\u{2068}Ali علي\u{2069}"
  "\u{202e}Ann"            => "\u{2068}\u{202e}Ann\u{2069}"
  "דן\u{2069} \u{2067}לוי" => "\u{2068}דן לוי\u{2069}"
}
