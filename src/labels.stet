// When two labels name the same disk. A label is stored as it was typed, and compared by its key.
import unicode
import server/db { Tx }
import server/row
import ./access { Staff }

pub type Label = Text
  where it.char_count() <= 100 and label_key(it) != "",
    "must have 1 to 100 characters, and can't be blank"

// What a person reads on the sticker. If one disk were recorded twice, a copy on it could pass for
// its own spare.
fn label_key(label: Str) -> Text {
  var seen = ""
  for c in label.chars {
    if c.is_space() or (unicode.is_printable(c) and not unicode.is_default_ignorable(c)) {
      seen.push_char(c)
    }
  }

  // This follows nfkc, which turns other characters into dashes.
  var plain = ""
  for c in unicode.nfkc(seen).chars { plain.push_char(read_as(c)) }
  unicode.name_key(unicode.words(plain).join(" "))
}

table read_as(c: Char) -> Char {
  '\u{2010}'..='\u{2015}' or '\u{2212}' => '-'  // Hyphens, dashes and the minus sign.
  '\u{2800}'                            => ' '  // The braille blank.
  else                                  => c
}

pub fn has_label(staff: Staff, edit tx: Tx, id: Int, label: Str) -> Bool {
  stored = row.required(tx.one<Text>("select label from {access.disks(staff)} where id = {id}"))
  label_key(label) == label_key(stored)
}

pub fn is_taken(staff: Staff, edit tx: Tx, label: Str) -> Bool {
  key = label_key(label)
  tx.all<Text>("select label from {access.disks(staff)}").any(stored => label_key(stored) == key)
}
