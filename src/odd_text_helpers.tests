// Helpers that make odd text, for the tests of names, comments and unseen characters.
import unicode

pub const england = "\u{1f3f4}\u{e0067}\u{e0062}\u{e0065}\u{e006e}\u{e0067}\u{e007f}"
pub const scotland = "\u{1f3f4}\u{e0067}\u{e0062}\u{e0073}\u{e0063}\u{e0074}\u{e007f}"

pub const black_flag = "\u{1f3f4}"

// Picks a character that has a Unicode property. Each of the property's ranges is as likely.
pub fn char_with(property: Str, pick: (u8, u16)) -> Char {
  ranges = (unicode.property_ranges(property) else panic("the property exists")).chunks(2).list()
  range = ranges[Int(pick.0) % ranges.size]
  Char.of(u32(range[0] + Int(pick.1) % (range[1] - range[0] + 1))) else panic("it's a character")
}

// These are ways to type a name differently without changing how it looks.
pub type Disguise =
  | invisible_at(index: u8, pick: (u8, u16))
  | space_before(pick: (u8, u16))
  | space_after(pick: (u8, u16))
  | separate_accents

pub fn disguised(name: Str, disguises: [Disguise]) -> Text {
  var chars = name.char_list(), before = "", after = ""
  for disguise in disguises {
    match disguise {
      :invisible_at(index, pick) => {
        char = char_with("Default_Ignorable_Code_Point", pick)

        // Overrides, embeddings and isolates do change how it looks, and are refused.
        if char is not '\u{202a}'..='\u{202e}' | '\u{2066}'..='\u{2069}' {
          chars.insert(Int(index) % (chars.size + 1), char)
        }
      }
      :space_before(pick) => before.push_char(char_with("Space_Separator", pick))
      :space_after(pick) => after.push_char(char_with("Space_Separator", pick))
      :separate_accents => chars = unicode.nfd(chars.map(char => "{char}").join("")).char_list()
    }
  }

  before + chars.map(char => "{char}").join("") + after
}

// Names are made of what means something elsewhere in the notation.
pub table Piece | text: Str {
  hash          | "#"
  letter        | "A"
  digit         | "2"
  date          | "2027-03-01"
  keyword       | "load"
  dash          | "-"
  dot           | "."
  accented      | "é"
}
