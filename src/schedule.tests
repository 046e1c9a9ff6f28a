import ./marks { Reading }

const today: Day = 100

fn holding(gap: Gap, due: DueDay) -> Schedule {
  Schedule { slots: Map.of_pairs([(Kana.mo, Slot { gap, due })]) }
}

// The gap and the due day of も, after one answer with these readings of it.
fn after(gap: Gap, due: DueDay, readings: [Reading]) -> (Int, Int) {
  var schedule = holding(gap, due)
  schedule.record(readings.map(reading => Mark { sign: :mo, reading }), today)
  slot = schedule.slots[:mo]
  (slot.gap, slot.due)
}

test "a new sign is due from the next day on" {
  var schedule = Schedule {}
  schedule.introduce(:mo, today)
  expect schedule.slots[:mo] == Slot { gap: 1, due: 101 }
  expect not schedule.is_due(:mo, 100) and schedule.is_due(:mo, each(101, 102, 5000))
}

test "a due sign that's read right gets the next gap, however late she is" {
  (gap, next) = each((0, 1), (1, 2), (2, 4), (4, 8), (8, 16), (16, 32), (32, 32))
  expect after(gap, each(100, 99, -500), [:right]) == (next, 100 + next)
}

test "a due sign that's misread gets gap 0, and is then due on any day" {
  expect after(each(0, 1, 32), 90, [each(:skipped, :garbled, :mistaken_for(:ma))]) == (0, 100)
  expect holding(0, 100).is_due(:mo, each(0, 99, 100, 101))
}

test "a sign that isn't due moves only if it's misread" {
  expect after(8, 101, [:right]) == (8, 101)
  expect after(8, 105, [:garbled]) == (1, 101)
}

test "one answer moves a sign once, and a miss anywhere in the word counts" {
  expect after(2, 100, [:right, :right]) == (4, 104)
  expect after(2, 100, [:right, :garbled]) == (0, 100)
  expect after(2, 100, [:garbled, :right]) == (0, 100)
  expect after(2, 101, [:garbled, :garbled]) == (1, 101)
}

test "a due day more than 60 days ahead counts as today" {
  expect not holding(4, 160).is_due(:mo, today)
  expect holding(4, 161).slot(:mo, today) == Slot { gap: 4, due: 100 }
  expect after(4, 161, [:right]) == (8, 108)
}

test date_text {
  20_879    => "2027-03-02"
  2_932_896 => "9999-12-31"
  2_932_897 => "10000-01-01"
  2_932_928 => "10000-02-01"
}
