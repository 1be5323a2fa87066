import keys
import server/scenarios
import ./helpers { add_disk, post_disk, server_keys, with_server }

with scenarios
with Keys, keys.KeyChecks = server_keys()

test "a disk isn't recorded twice because of a stray space" {
  with_server(() => {
    _ = add_disk("D-1", 100)
    expect post_disk("D-1 ", 100).status() == 409
  })
}

// A keyboard, a scanner or a paste may send any of these for the same sticker.
fn spellings(number: Int) -> List<Text> {
  spaces: List<Text> = [" ", "  ", "\t", "\r\n", "\u{a0}", "\u{3000}"]
  unseen: List<Text> = ["\u{2}", "\u{ad}", "\u{200b}", "\u{200e}", "\u{feff}"]
  words: List<Text> = ["BÖX", "böx", "Bo\u{308}x", "Bo\u{200b}\u{308}x", "\u{ff22}öx"]
  words.map(word => "{word} {number}")
    + spaces.map(space => "Böx{space}{number}")
    + (spaces + unseen).flat_map(stray => [
      "{stray}Böx {number}",
      "Böx {stray}{number}",
      "Böx {number}{stray}",
    ])
}

test "labels that read the same name one disk, whichever came first" {
  with_server(() => {
    _ = add_disk("Böx 0", 100)
    for at, label in spellings(0) {
      expect post_disk(label, 100).text_at("code") == "label_taken"
      expect post_disk(spellings(at + 1)[at], 100).status() == 201
      expect post_disk("Böx {at + 1}", 100).text_at("code") == "label_taken"
    }
  })
}

test "labels that read differently name different disks, and a blank one names none" {
  with_server(() => {
    for label in ["Böx 1 12", "Böx 11 2", "Böx 112", "Box 112", "Box-112"] {
      expect post_disk(label, 100).status() == 201
    }

    for blank in [" ", "\n", "\u{200b}"] { expect post_disk(blank, 100).status() == 400 }
  })
}

test "a disk isn't recorded twice because of a Unicode dash or a braille blank" {
  with_server(() => {
    _ = add_disk("WD-7", 1000)
    for dash in "\u{2010}\u{2011}\u{2013}\u{2014}\u{2212}".chars {
      expect post_disk("WD{dash}7", 1000).text_at("code") == "label_taken"
    }

    expect post_disk("WD-7\u{2800}", 1000).text_at("code") == "label_taken"
    expect post_disk("\u{2800}", 1000).status() == 400
    for label in ["WD7", "WD 7", "WD\u{2013}0", "WD\u{2013}O"] {
      expect post_disk(label, 1000).text_at("label") == label
    }
  })
}

// Many characters are other forms of these, such as a small em dash or a superscript minus.
test "a character reads as a dash or a space exactly when it's one, in any Unicode form" {
  dashes = "-\u{2010}\u{2011}\u{2012}\u{2013}\u{2014}\u{2015}\u{2212}".char_list()
  (dashed, spaced) = (label_key("WD-7"), label_key("WD 7"))
  for code in 0..=0x10ffff {
    c = Char.of(u32(code)) else continue
    (form, key) = (unicode.nfkc("{c}"), label_key("WD{c}7"))
    expect (key == dashed) == dashes.any(dash => form == "{dash}")
    expect (key == spaced) == (c.is_space() or code == 0x2800)
  }
}
