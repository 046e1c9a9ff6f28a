// How she read each sign of a word.
import ./kana { Kana }
import ./lookalikes { are_alike }

pub type Reading = right | skipped | garbled | mistaken_for(Kana)

pub data Mark { sign: Kana, reading: Reading }

// Some letters of the answer. They have no mark if they're left over, and belong to no sign.
pub data Piece { letters: Text, mark: Mark? }

// She took the sign that she was shown for one that looks like it.
pub data MixUp { shown: Kana, read_as: Kana }

pub fn Mark.mix_up(self) -> MixUp? {
  :mistaken_for(read_as) = @reading else return none
  if are_alike(@sign, read_as) { MixUp { shown: @sign, read_as } } else { none }
}

pub fn MixUp.tip(self) -> Text {
  lookalikes.tip(@shown, @read_as) else panic("a mix-up is of lookalikes")
}

// `marks` are those of one answer. This is also true of a sign that isn't in its word.
pub spec fn is_right_everywhere(sign: Kana, marks: [Mark]) -> Bool {
  marks.all(mark => mark.sign != sign or mark.reading is :right)
}

pub spec fn is_absent(sign: Kana, marks: [Mark]) -> Bool { marks.all(mark => mark.sign != sign) }
