// What the learner has been shown, how she has read each sign lately, and when it's due.
import json { Json }
import ./kana { Kana }
import ./marks { Mark, MixUp, Reading, is_absent, is_right_everywhere }
import ./schedule { Day, Schedule }
import ./word { Word }

// A sign is learned when it has been read right this many times in a row.
pub const streak_to_learn = 4

// Older readings are dropped, so an old mix-up fades once she gets the sign right.
const readings_kept = 12

// `readings` has each sign that's been introduced, in that order, with its latest reading last.
pub type Progress {
  pub readonly readings: Map<Kana, List<Reading>> = Map(),
  pub readonly schedule: Schedule = Schedule.new(),
}

pub Progress is Json { is_saved = true }

pub fn Progress.new() -> Progress { Progress {} }

pub fn Progress.has_met(self, sign: Kana) -> Bool { @readings.has(sign) }

pub fn Progress.is_due(self, sign: Kana, today: Day) -> Bool {
  spec slot = @schedule.slot(sign, today)
  claim result == (@readings.has(sign) and (slot.gap == 0 or slot.due <= today))

  @has_met(sign) and @schedule.is_due(sign, today)
}

pub fn Progress.can_read(self, word: Word) -> Bool {
  claim result == every sign in word.signs { @readings.has(sign) }

  word.signs.all(sign => @has_met(sign))
}

// Every sign that she had met is still there, with the same readings, gap and due day.
pub spec fn Progress.keeps(self, earlier: Progress) -> Bool {
  every sign: Kana {
    if earlier.readings.has(sign) {
      @readings.get(sign) == earlier.readings.get(sign)
        and @schedule.slots.get(sign) == earlier.schedule.slots.get(sign)
    }
  }
}

pub fn Progress.introduce(edit self, sign: Kana, today: Day) {
  claim @keeps(old self)
  claim (old self).has_met(sign) or @streak(sign) == 0
  claim (old self).has_met(sign) or @schedule.is_new(sign, today)
  claim every other: Kana {
    @has_met(other) == (other == sign or (old self).has_met(other))
  }

  if @has_met(sign) { return }
  @readings[sign] = []
  @schedule.introduce(sign, today)
}

// The signs of a file from before the schedule are due today. This keeps that day for later runs.
pub fn Progress.schedule_older_signs(edit self, today: Day) {
  claim identical(@readings, old @readings)
  claim every sign: Kana {
    if (old @schedule).slots.has(sign) {
      @schedule.slots.get(sign) == (old @schedule).slots.get(sign)
    }
  }

  for sign in @readings.keys() { @schedule.adopt(sign, today) }
}

pub fn Progress.record(edit self, marks: [Mark], today: Day) {
  require marks.all(mark => @has_met(mark.sign))
  claim every sign: Kana { @has_met(sign) == (old self).has_met(sign) }

  // A sign that wasn't in the word is left alone, even if another was mistaken for it.
  claim every sign: Kana {
    if is_absent(sign, marks) { @readings.get(sign) == (old @readings).get(sign) }
  }

  // A sign that was read right loses nothing by a mistake elsewhere in the word.
  claim every sign: Kana {
    if is_right_everywhere(sign, marks) { @streak(sign) >= (old self).streak(sign) }
  }

  // Each right reading of such a sign counts, and a sign that was misread starts again.
  claim every sign: Kana {
    @streak(sign)
      == if is_right_everywhere(sign, marks) {
        min(streak_to_learn, (old self).streak(sign) + marks.count(mark => mark.sign == sign))
      } else {
        0
      }
  }

  claim @schedule.follows(old @schedule, marks, today)

  // Mistakes go last, or reading the second も of もも would make up for missing the first.
  for mark in marks {
    if mark.reading is :right { @add_reading(mark) }
  }

  spec credited = self
  for at, mark in marks {
    invariant every sign: Kana {
      @streak(sign)
        == if is_right_everywhere(sign, marks[..at]) { credited.streak(sign) } else { 0 }
    }

    if mark.reading is not :right { @add_reading(mark) }
  }

  @schedule.record(marks, today)
}

fn Progress.add_reading(edit self, mark: Mark) {
  require @has_met(mark.sign)
  claim @readings.get(mark.sign) is some(now)
    and now == ((old @readings)[mark.sign] + [mark.reading]).last_items(readings_kept)
  claim every sign: Kana {
    sign == mark.sign or @readings.get(sign) == (old @readings).get(sign)
  }

  claim every sign: Kana {
    sign == mark.sign or @streak(sign) == (old self).streak(sign)
  }

  claim @streak(mark.sign)
    == if mark.reading is :right {
      min(streak_to_learn, (old self).streak(mark.sign) + 1)
    } else {
      0
    }

  edit readings = @readings[mark.sign]
  readings = readings.last_items(readings_kept - 1) + [mark.reading]
}

// How many of the sign's latest readings were right in a row, up to `streak_to_learn`.
pub fn Progress.streak(self, sign: Kana) -> Size {
  claim if @readings.get(sign) is some(all) {
    result <= min(streak_to_learn, all.size)
      and (every at in all.size - result..all.size { all[at] is :right })
      and (result == min(streak_to_learn, all.size) or all[all.size - result - 1] is not :right)
  } else {
    result == 0
  }

  readings = @readings.get(sign) else return 0
  var streak = 0
  while streak < min(streak_to_learn, readings.size)
      and readings[readings.size - 1 - streak] is :right {
    streak += 1
  }

  streak
}

pub fn Progress.has_learned(self, sign: Kana) -> Bool { @streak(sign) == streak_to_learn }

pub fn Progress.times_made(self, mix_up: MixUp) -> Size {
  readings = @readings.get(mix_up.shown) else return 0
  readings.count(reading => reading == :mistaken_for(mix_up.read_as))
}

// The mix-ups that she has made lately. The commonest come first.
pub fn Progress.mix_ups(self) -> List<MixUp> {
  var found = List<MixUp>()
  for sign, readings in @readings {
    for reading in readings {
      mix_up = Mark { sign, reading }.mix_up() else continue
      _ = found.push_unique(mix_up)
    }
  }

  found.sort_by_int(mix_up => -@times_made(mix_up))
  found
}
