// The title that a person gives their sheet.
import unicode

pub const untitled = "A courtship"
pub const longest = 30
const unnamed_file = "where-two-ripples-meet"

// A saved SVG couldn't be opened if it held a control character.
pub fn tidy(typed: Str) -> Text {
  claim every letter in result.chars {
    letter >= ' ' and letter != '\u{fffe}' and letter != '\u{ffff}'
  }

  claim result.char_count() <= 30 and not result.is_blank()

  title = printable(typed)
  if title.is_blank() { untitled } else { title }
}

fn printable(typed: Str) -> Text {
  var title = ""
  for letter in typed.trim().chars {
    is_printable = letter >= ' ' and letter is not '\u{fffe}' | '\u{ffff}'
    if is_printable and title.char_count() < longest { title.push_char(letter) }
  }

  title
}

// The title's words in lower case, joined by hyphens.
pub fn file_name(typed: Str) -> Text {
  // No title can leave a file nameless, or give it a folder or a second extension.
  claim not result.is_empty()
  claim every sign in result.chars { sign == '-' or unicode.is_word_char(sign) }

  var name = "", is_after_gap = false, is_on_letter = false
  for sign in unicode.lower(printable(typed)).chars {
    // An emoji has marks too, which aren't accents.
    is_mark = unicode.mark_category(sign) is not none
    is_accent = is_mark and is_on_letter and not unicode.is_default_ignorable(sign)
    is_kept = unicode.is_word_char(sign) and (is_accent or not is_mark)
    if is_kept {
      if is_after_gap and not name.is_empty() { name.push('-') }
      name.push_char(sign)
    }

    is_after_gap = not is_kept
    is_on_letter = is_kept and not unicode.is_digit(sign)
  }

  if name.is_empty() { unnamed_file } else { name }
}

// A font size at which the title fits its box. The widths are generous guesses, since fonts vary.
pub fn font_size(title: Str, box_width: F64) -> F64 {
  var ems = 0.0
  for letter in title.chars {
    ems += match letter {
      'm' | 'w' | 'A'..='L' | 'N'..='V' => 0.8
      'a'..='z' | ' ' | ',' | '.' => 0.5
      '!'..='~' => 1.0
      else => 1.25
    }
  }

  min(34.0, box_width / ems).floor()
}
