// The title that a person gives their sheet.

pub const untitled = "A courtship"
pub const longest = 30

// A saved SVG couldn't be opened if it held a control character.
pub fn tidy(typed: Str) -> Text {
  claim every letter in result.chars {
    letter >= ' ' and letter != '\u{fffe}' and letter != '\u{ffff}'
  }

  claim result.char_count() <= 30 and not result.is_blank()

  var title = ""
  for letter in typed.trim().chars {
    is_printable = letter >= ' ' and letter is not '\u{fffe}' | '\u{ffff}'
    if is_printable and title.char_count() < longest { title.push_char(letter) }
  }

  if title.is_blank() { untitled } else { title }
}

// A font size at which the title fits its box. The widths are generous guesses, since fonts vary.
pub fn font_size(title: Str, box_width: F64) -> F64 {
  var ems = 0.0
  for letter in title.chars {
    ems += match letter {
      'm' | 'w' | 'A'..='L' | 'N'..='V' => 0.8
      'a'..='z' | ' ' | ',' | '.' => 0.5
      '!'..='~' => 1.0
      else => 1.25
    }
  }

  min(34.0, box_width / ems).floor()
}
