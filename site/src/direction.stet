// Keeps right-to-left text from reordering the sentence that it's put in.

// Gives typed text as one piece, which reads in its own direction. It adds characters that aren't
// drawn, so it's only for showing. For an element that holds just a name, see names.stet.
pub fn isolated(typed: Str) -> Text {
  if not typed.chars.any(can_reorder) { return typed }
  var piece = "\u{2068}"
  for char in typed.chars {
    // The text's own isolates, or a paragraph's end, would make the piece end in the wrong place.
    match char {
      '\u{2066}'..='\u{2069}' => {}
      '\u{1c}'..='\u{1e}' | '\u{85}' | '\u{2029}' => piece.push(' ')
      else => piece.push_char(char)
    }
  }

  "{piece}\u{2069}"
}

// These are Unicode's blocks for right-to-left scripts, and its controls for direction.
table can_reorder(char: Char) -> Bool {
  '\u{590}'..='\u{8ff}' or '\u{fb1d}'..='\u{fdff}' or '\u{fe70}'..='\u{fefe}' => true
  '\u{10800}'..='\u{10fff}' or '\u{1e800}'..='\u{1efff}' => true
  '\u{200f}' or '\u{202a}'..='\u{202e}' or '\u{2066}'..='\u{2069}' => true
  else => false
}
