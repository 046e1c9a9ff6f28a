import ./fixtures { add_readings, having_met }

test "a word can be read once all of its signs have been introduced" {
  expect not having_met("ね").can_read(Word.parse("ねこ"))
  expect having_met("こね").can_read(Word.parse("ねこ"))
  expect not having_met("かき").can_read(Word.parse("かぎ"))
  expect not having_met("しや").can_read(Word.parse("しゃ"))
}

test "four right readings in a row learn a sign, and any mistake starts it again" {
  var progress = having_met("ね")
  add_readings(edit progress, 3, :ne, :right)
  expect not progress.has_learned(:ne)
  add_readings(edit progress, 1, :ne, :right)
  expect progress.has_learned(:ne)
  add_readings(edit progress, 1, :ne, each(:skipped, :garbled, :mistaken_for(:re)))
  expect progress.streak(:ne) == 0
}

test "only lookalikes are mix-ups, and the commonest comes first" {
  var progress = having_met("ねぬ")
  add_readings(edit progress, 1, :ne, :mistaken_for(:re))
  add_readings(edit progress, 3, :ne, :mistaken_for(:ko))
  add_readings(edit progress, 2, :nu, :mistaken_for(:me))
  expect progress.mix_ups()
    == [MixUp { shown: :nu, read_as: :me }, MixUp { shown: :ne, read_as: :re }]
  expect progress.mix_ups().map(mix_up => progress.times_made(mix_up)) == [2, 1]
}

test "progress reads back as it was saved, in the order that the signs came" (progress: Progress) {
  loaded = json.decode_saved<Progress>(json.encode(progress))
  expect loaded == progress and loaded.readings.keys() == progress.readings.keys()
}

test "a mix-up fades after twelve more readings" {
  var progress = having_met("ぬ")
  add_readings(edit progress, 1, :nu, :mistaken_for(:me))
  add_readings(edit progress, 11, :nu, :right)
  expect progress.mix_ups().size == 1
  add_readings(edit progress, 1, :nu, :right)
  expect progress.mix_ups().is_empty()
}
