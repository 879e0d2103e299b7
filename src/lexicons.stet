// The vocabulary's words, ready to be looked up.
import ./lexicon { Lexicon }
import ./vocabulary

pub const meridians = Lexicon.of(vocabulary.meridians)
pub const sides = Lexicon.of(vocabulary.sides)
pub const marks = Lexicon.of(vocabulary.marks)
pub const glyphs = Lexicon.of(vocabulary.glyphs)
pub const units = Lexicon.of(vocabulary.units)
