// Signs that are easy to take for each other, and how to tell them apart.
import ./kana { Kana }

const similar_shapes: [(Kana, Kana, Str)] = [
  (:a, :o, "お has a separate tick at the top right, and あ doesn't."),
  (:a, :me, "あ has a bar across the top, and め doesn't."),
  (:i, :ri, "い is longer on the left, and り is longer on the right."),
  (:i, :ko, "The strokes of い stand up, and those of こ lie down."),
  (:u, :tsu, "う has a tick on top, and つ doesn't."),
  (:u, :ra, "ら drops straight down before it curves, and う is one smooth curve."),
  (:e, :n, "え has a tick and a bar on top, and ん doesn't."),
  (:o, :mu, "む ends by curling up, and お by curling down."),
  (:ki, :sa, "き has two bars, and さ has one."),
  (:ku, :he, "く points left, and へ points up."),
  (:ke, :ha, "は ends in a loop, and け doesn't."),
  (:ko, :ni, "に is こ with an upright on its left."),
  (:sa, :chi, "The curve of さ opens to the right, and that of ち to the left."),
  (:sa, :se, "せ has two uprights, and さ has one that slants."),
  (:shi, :tsu, "し hangs like a hook, and つ lies like a wave."),
  (:shi, :mo, "も is し with two bars across it."),
  (:su, :mu, "す hangs straight down, and む curls up to a tick."),
  (:so, :te, "そ begins with a zigzag, and て with a single bar."),
  (:ta, :na, "な ends in a loop, and た in two short strokes."),
  (:ta, :ni, "た has a cross on the left, and に a plain upright."),
  (:chi, :ra, "ち has a bar through its upright, and ら a tick above it."),
  (:nu, :me, "ぬ ends in a small loop, and め doesn't."),
  (:nu, :ne, "ね has a straight upright on the left, and ぬ doesn't."),
  (:ne, :re, "ね ends in a loop, and れ flicks outward."),
  (:ne, :wa, "ね ends in a loop, and わ in an open curve."),
  (:no, :me, "の is one stroke, and め is two that cross."),
  (:ha, :ho, "ほ has an extra bar on top, which は doesn't."),
  (:ho, :ma, "ほ has an upright on the left, and ま doesn't."),
  (:ma, :mo, "ま ends in a loop, and も in a hook."),
  (:ma, :yo, "ま has two full bars, and よ only half of one."),
  (:ra, :ro, "ら has a separate tick on top, and ろ is one stroke."),
  (:ru, :ro, "る ends in a small loop, and ろ doesn't."),
  (:re, :wa, "れ flicks outward at the end, and わ curves back in."),
]

// Returns how to tell the two apart, or none if they don't look alike.
pub fn tip(first: Kana, second: Kana) -> Text? {
  if first == second { return none }
  if shape(first) == shape(second) { return "{marks(first)}, and {marks(second)}." }

  // ば and ぼ are as close as は and ほ, but a small sign is like its large one alone.
  if first.is_small() or second.is_small() { return none }
  shapes = (shape(first), shape(second))
  (_, _, text) = try similar_shapes.first_where(((x, y, _)) => shapes == (x, y) or shapes == (y, x))
  text
}

pub fn are_alike(first: Kana, second: Kana) -> Bool { tip(first, second) is not none }

fn shape(sign: Kana) -> Kana {
  match sign.form {
    :plain => sign
    :voiced(plain) | :circled(plain) | :small(plain) => plain
  }
}

fn marks(sign: Kana) -> Text {
  match sign.form {
    :plain if Kana.all.any(other => other.form == :small(sign)) => "{sign} is plain and full size"
    :plain => "{sign} is plain"
    :voiced(_) => "{sign} has two ticks"
    :circled(_) => "{sign} has a small circle"
    :small(_) => "{sign} is small"
  }
}
