// A call's salesperson. Anyone can take any name, but not a colleague's address, so it has both.

// Each is drawn in a box of its own, which nothing that's typed in or around it can turn backward.
pub view Salesperson(name: Str, address: Str) {
  <span class="salesperson">
    <bdi class="name">{without_direction_marks(name)}</bdi>
    " "
    <bdi dir="ltr">"({address})"</bdi>
  </span>
}

// These would have the name itself drawn in another order than it was typed in.
pub fn without_direction_marks(name: Str) -> Text {
  var plain = ""
  for char in name.chars {
    if char is not '\u{202A}'..='\u{202E}' | '\u{2066}'..='\u{2069}' { plain.push_char(char) }
  }

  plain
}
