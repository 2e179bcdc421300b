// How an id is read, whether it's in a file or on the command line.
import unicode

// Product codes and origins are matched in this form too.
pub fn normalize(code: Str) -> Text { unicode.trim(code).upper_ascii() }

// Such a character would make a new id that looks just like another.
fn is_invisible(c: Char) -> Bool {
  unicode.category(c) is :control or unicode.is_default_ignorable(c) or (c.is_space() and c != ' ')
}

pub spec fn is_visible(id: Str) -> Bool {
  every c in id.chars { not is_invisible(c) }
}

pub data InvisibleCharacter { character: Char }

pub InvisibleCharacter is Shown {
  fn text(self) -> Text {
    "an id has the invisible character U+{Int(@character).hex(4).upper_ascii()}"
  }
}

// An id that the record already has is let through, so that nobody is locked out of a record.
pub fn read_id(typed: Str, is_recorded: fn(Str) -> Bool) -> Text {
  claim if succeeds { is_visible(result) or is_recorded(result) }

  id = normalize(typed)
  character = id.char_list().first_where(is_invisible) else return id
  if not is_recorded(id) { fail InvisibleCharacter { character } }
  id
}
