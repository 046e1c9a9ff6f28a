// The day on which each sign is due for review.
import json { Json }
import time { Date }
import ./kana { Kana }
import ./marks { Mark, is_absent, is_right_everywhere }

// Days are counted from 1970-01-01.
pub type Day = time.DayNumber

// The calendar ends with the year 9999, and this goes on for one longest gap.
pub type DueDay = Int where -719_528 <= it <= 2_932_896 + max_gap

pub type Gap = Int where it is 0 | 1 | 2 | 4 | 8 | 16 | 32

const max_gap = 32

// Only a wrong clock leaves a due day that's further off than this.
const max_days_ahead = 60

pub data Slot { gap: Gap, due: DueDay }

pub type Schedule { pub readonly slots: Map<Kana, Slot> = Map() }

pub Schedule is Json

// Writes the day as YYYY-MM-DD.
pub fn date_text(day: DueDay) -> Text {
  if Day.of(day) is some(known) { return "{Date.from_day_number(known)}" }

  // The calendar repeats itself every 400 years.
  same = Date.from_day_number(day - 146_097)
  "{same.year + 400}-{same.month.zero_pad(2)}-{same.day.zero_pad(2)}"
}

fn Slot.starting(today: Day, gap: Gap) -> Slot { Slot { gap, due: today + gap } }

pub fn Slot.is_due(self, today: Day) -> Bool { @gap == 0 or @due <= today }

// The most urgent is the lowest. Gap 0 goes last, so that the correction has time to fade.
pub type Urgency = (Bool, Int)

pub fn Slot.urgency(self) -> Urgency { (@gap == 0, @due) }

// The rule for one answer to a sign, which had the slot `before`.
pub spec fn Slot.follows(self, before: Slot, is_right: Bool, today: Day) -> Bool {
  was_due = before.gap == 0 or before.due <= today
  if is_right and not was_due { return self == before }
  @due == today + @gap
    and if is_right {
      (before.gap, @gap) is (0, 1) | (1, 2) | (2, 4) | (4, 8) | (8, 16) | (16, 32) | (32, 32)
    } else {
      @gap == if was_due { 0 } else { 1 }
    }
}

fn next_gap(gap: Gap) -> Gap {
  if gap == 0 { 1 } else { min(2 * gap, max_gap) }
}

fn Slot.after_answer(self, is_right: Bool, today: Day) -> Slot {
  claim result.follows(self, is_right, today)

  match (@is_due(today), is_right) {
    (true, true) => Slot.starting(today, next_gap(@gap))
    (true, false) => Slot.starting(today, 0)
    (false, true) => self
    (false, false) => Slot.starting(today, 1)
  }
}

pub fn Schedule.new() -> Schedule { Schedule {} }

// The slot of a sign that she has met, as it counts today. One that has none was met before there
// was a schedule.
pub fn Schedule.slot(self, sign: Kana, today: Day) -> Slot {
  claim if @slots.get(sign) is some(saved) {
    result.gap == saved.gap and result.due == if saved.due - today > 60 { today } else { saved.due }
  } else {
    result.gap == 1 and result.due == today
  }

  slot = @slots.get(sign) else return Slot { gap: 1, due: today }
  if slot.due > today + max_days_ahead { Slot { ..slot, due: today } } else { slot }
}

pub fn Schedule.is_due(self, sign: Kana, today: Day) -> Bool { @slot(sign, today).is_due(today) }

pub spec fn Schedule.is_new(self, sign: Kana, today: Day) -> Bool {
  @slots.get(sign) is some(slot) and slot.gap == 1 and slot.due == today + 1
}

pub fn Schedule.introduce(edit self, sign: Kana, today: Day) {
  @slots[sign] = Slot.starting(today, 1)
}

// Gives the sign its slot for good, if it was met before there was a schedule.
pub fn Schedule.adopt(edit self, sign: Kana, today: Day) {
  if not @slots.has(sign) { @slots[sign] = @slot(sign, today) }
}

pub spec fn Schedule.follows(self, before: Schedule, marks: [Mark], today: Day) -> Bool {
  every sign: Kana {
    if is_absent(sign, marks) {
      @slots.get(sign) == before.slots.get(sign)
    } else {
      is_right = is_right_everywhere(sign, marks)
      @slots.get(sign) is some(slot) and slot.follows(before.slot(sign, today), is_right, today)
    }
  }
}

// `marks` are those of one answer, which moves each sign once at most.
pub fn Schedule.record(edit self, marks: [Mark], today: Day) {
  claim @follows(old self, marks, today)

  for at, sign in Kana.all {
    invariant every other: Kana {
      if Int(other) >= at or is_absent(other, marks) {
        @slots.get(other) == (old @slots).get(other)
      } else {
        was_right = is_right_everywhere(other, marks)
        @slots.get(other) is some(slot)
          and slot.follows((old self).slot(other, today), was_right, today)
      }
    }

    prove Int(sign) == at
    is_right = was_read_right(sign, marks) else continue
    @slots[sign] = @slot(sign, today).after_answer(is_right, today)
  }
}

// Returns none if the sign isn't in the word.
fn was_read_right(sign: Kana, marks: [Mark]) -> Bool? {
  claim (result is none) == is_absent(sign, marks)
  claim if result is some(is_right) { is_right == is_right_everywhere(sign, marks) }

  if not marks.any(mark => mark.sign == sign) { return none }
  not marks.any(mark => mark.sign == sign and mark.reading is not :right)
}
