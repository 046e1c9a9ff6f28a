// How she read each sign of a word.
import ./kana { Kana }

pub type Reading = right | skipped | garbled | mistaken_for(Kana)

pub data Mark { sign: Kana, reading: Reading }

// Some letters of the answer. They have no mark if they're left over, and belong to no sign.
pub data Piece { letters: Text, mark: Mark? }
