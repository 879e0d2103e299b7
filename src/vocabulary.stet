// The bytes and words that calls are made of, and the words around them. Both scanners and the
// readers take them from here.
//
// No cut may part a call from a word that its reader looks at, so pieces.stet works out the cuts
// from these lists. If you give a reader a new list, or a word of its own, add it there too.

// A true digit, or a letter that is misread for one: O for 0, or l for 1.
pub const digits = ascii_set("0123456789Ol")
pub const letters = ascii_set_where(byte => byte.is_letter())
pub const spaces = ascii_set(" \t\r\n\u{c}")

pub const amount_figures = ascii_set("0123456789Ol./,")
pub const angle_figures = ascii_set("0123456789Ol./")
pub const angle_gap = ascii_set(" \t\r\n\u{c}-")
pub const gap_after_mark = ascii_set(" \t\r\n\u{c}-,")

// In each table, the spellings are separated by spaces, and match in any case.
pub table Meridian | letter: Str | spellings: [u8] {
  north            | "N"         | "n north"
  south            | "S"         | "s south"
}

pub table Side | letter: Str | spellings: [u8] {
  east         | "E"         | "e east"
  west         | "W"         | "w west"
}

// What may follow a number in a bearing. The byte b0 by itself is Latin-1's degree sign.
pub table Mark | spellings: [u8] {
  degree_sign  | concat(["° ", [0xb0]])
  degree_word  | "d deg deg. degs degs. degree degrees"
  stray        | "* ^ ~ ? % # @ º ˚ ⁰ ∘ • · ® © ª � Â°"
  letter_o     | "o"  // This one is only lower case, since a capital O is a digit.
  single_quote | "' ` ‘ ’ ′ ´"
  double_quote | "\" '' ’’ “ ” \u{2033}"
  minute_word  | "min min. mins mins. minute minutes"
  second_word  | "sec sec. secs secs. second seconds"
}

// The ASCII bytes that can be repaired to a degree sign.
pub const lone_signs = ascii_set("*^~?%#@'`\"oO0")

// Marks that a figure or a decimal point is misread as. An amount just after one is refused.
pub const blots = "| ! ] ? � ·".bytes.words().map(blot => copy blot)

// "in" and "rd" are left out, because of "Lot 5 in Block 2" and "3rd".
pub table Unit | spellings: [u8] {
  feet         | "feet foot ft ' ’ ′"
  inches       | "inch inches"
  yards        | "yard yards yds"
  miles        | "mile miles"
  chains       | "chain chains ch chs"
  links        | "link links lks"
  rods         | "rod rods rds"
  poles        | "pole poles"
  perches      | "perch perches"
  varas        | "vara varas vrs"
  meters       | "meter meters metre metres"
}

// A fraction that is a single character.
pub table Glyph | spellings: [u8] | numerator: Int | denominator: Int {
  half          | "½"             | 1              | 2
  third         | "⅓"             | 1              | 3
  two_thirds    | "⅔"             | 2              | 3
  quarter       | "¼"             | 1              | 4
  three_fourths | "¾"             | 3              | 4
  eighth        | "⅛"             | 1              | 8
  three_eighths | "⅜"             | 3              | 8
  five_eighths  | "⅝"             | 5              | 8
  seven_eighths | "⅞"             | 7              | 8
}

// One of these has to come before a direction with no angle.
pub type Opener = due | thence

// After "due" and a direction, one of these will do in place of a distance.
pub const guide_words: List<Text> = ["along", "with", "parallel", "to"]

// These may come between a bearing and its distance, as spaces and punctuation may.
pub const lead_words: List<Text> = ["for", "–", "—"]

// This may come between an "and" and its fraction.
pub const articles: List<List<u8>> = [copy "a".bytes]

// A number in words isn't read, so a fraction after one of these is refused.
const spelled_numbers = """
  one two three four five six seven eight nine ten eleven twelve thirteen fourteen fifteen sixteen
  seventeen eighteen nineteen twenty thirty forty fifty sixty seventy eighty ninety hundred thousand
  """

pub const number_words = spelled_numbers.bytes.words().map(word => copy word)

// A fraction in words ends in one of these, or in its plural.
const spelled_parts = """
  half quarter second third fourth fifth sixth seventh eighth ninth tenth eleventh twelfth
  thirteenth fourteenth fifteenth sixteenth seventeenth eighteenth nineteenth twentieth thirtieth
  fortieth fiftieth sixtieth seventieth eightieth ninetieth hundredth thousandth
  """

pub const denominators =
  spelled_parts.bytes.words().list().flat_map(word => [copy word, concat([word, "s"])])

// The words of a call that a scanner reads even if they're broken at the end of a line, as it
// doesn't an abbreviation. Words around a call, such as "thence" and "twelve", needn't be listed,
// since words.stet lets any word break. "distance" is here so that a reader that goes back over
// damaged text takes its halves as one word.
const spelled_out = """
  north south east west degree degrees minute minutes second seconds distance
  feet foot inch inches yard yards mile miles chain chains link links rods pole poles
  perch perches vara varas meter meters metre metres
  """

pub const breakable = spelled_out.bytes.words().map(word => copy word)
pub const min_half = 2  // The fewest letters on each side of a break.
pub const indent = ascii_set(" \t")

pub data Word<T> { bytes: List<u8>, may_break: Bool, meaning: T }

// How many of the word's letters can come before a break, from the fewest to the most.
pub fn Word.splits(self) -> List<Size> {
  if @may_break {
    List.filled_by(@bytes.size - 2 * min_half + 1, index => min_half + index)
  } else {
    []
  }
}

fn words_of<T: Plain>(meanings: [T], spellings: fn(T) -> List<u8>) -> List<Word<T>> {
  meanings.flat_map(meaning => {
    spellings(meaning)
      .words()
      .map(bytes => Word { bytes, may_break: breakable.has(bytes), meaning })
  })
}

pub const meridians = words_of(Meridian.all, meridian => meridian.spellings)
pub const sides = words_of(Side.all, side => side.spellings)
pub const marks = words_of(Mark.all, mark => mark.spellings)
pub const units = words_of(Unit.all, unit => unit.spellings)
pub const glyphs = words_of(Glyph.all, glyph => glyph.spellings)

pub fn is_letter_or_digit(byte: u8) -> Bool { byte.is_letter() or byte.is_digit() }

// Whether a word can start at this offset.
pub fn is_word_start(text: [u8], at: Size) -> Bool { at == 0 or not text[at - 1].is_letter() }

// Whether a word can end just before this offset.
pub fn is_word_end(text: [u8], at: Size) -> Bool { at >= text.size or not text[at].is_letter() }

// Whether a character from À to ÿ ends at this offset.
pub fn ends_accented_letter(text: [u8], end: Int) -> Bool {
  text.get(end - 2) == 0xc3 and text.get(end - 1) is some(0x80..=0xbf)
}

pub fn ends_letter(text: [u8], end: Int) -> Bool {
  text.get(end - 1) is some('a'..='z' | 'A'..='Z') or ends_accented_letter(text, end)
}

const before_a_word = ascii_set(" \t\r\n\u{c}([,;:\"")

// The last is a byte-order mark.
const longer_before_a_word: List<Text> = ["--", "–", "—", "“", "\u{feff}"]

// Whether what starts here is plainly a word of its own, and not the end of one such as "we'll".
pub fn stands_apart(text: [u8], at: Size) -> Bool {
  require at <= text.size

  at == 0
    or before_a_word.has(text[at - 1])
    or longer_before_a_word.any(mark => text[..at].ends_with(mark))
}
