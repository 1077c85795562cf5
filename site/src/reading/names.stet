// Reads the name of a rep or a deal.
import unicode

// Reps and deals are known by their names, so two names mustn't differ only in what a page doesn't
// show: their spacing, an invisible character, or how an accent was typed.
pub fn read_name(cell: Str) -> Text {
  var visible = "", last: Char = ' '
  for c in cell.chars {
    if not unicode.is_default_ignorable(c) {
      last = c
    } else if not can_reshape(c, last) {
      continue
    }

    visible.push_char(c)
  }

  unicode.words(unicode.nfc(visible)).join(" ")
}

// Joiners and variation selectors are invisible, but change how Persian or an emoji is drawn.
fn can_reshape(mark: Char, last: Char) -> Bool {
  mark is '\u{200c}' | '\u{200d}' | '\u{fe00}'..='\u{fe0f}' | '\u{e0100}'..='\u{e01ef}'
    and not (last <= '~' or last.is_space() or unicode.script(last) == :latin)
}
