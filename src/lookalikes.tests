test "similar shapes are alike, with or without their marks" {
  expect are_alike(:nu, :me) and are_alike(:ba, :bo) and are_alike(:za, :gi)
  expect not are_alike(:nu, :ka) and not are_alike(:small_tsu, :u)
}

test "so are the forms of one shape" {
  expect tip(:ba, :pa) == "ば has two ticks, and ぱ has a small circle."
  expect tip(:ka, :ga) == "か is plain, and が has two ticks."
  expect tip(:small_ya, :ya) == "ゃ is small, and や is plain and full size."
}

test "likeness goes both ways, and no sign is its own lookalike" {
  for first in Kana.all {
    expect not are_alike(first, first)
    for second in Kana.all { expect are_alike(first, second) == are_alike(second, first) }
  }
}

test "each tip names its two signs" {
  for (first, second, text) in similar_shapes {
    expect text.contains("{first}") and text.contains("{second}")
  }
}
