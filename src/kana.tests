import unicode

test "every sign is found by its glyph" {
  sign = each(Kana.all)
  expect Kana.of(sign.glyph) == sign
}

test "the table has all of modern hiragana, and nothing else" {
  for code in 0x3000..0x3100 {
    glyph = Char.of(u32(code)) else panic("not a character")
    is_modern = glyph is 'あ'..='ん' and not "ぃぅぇぉゎゐゑ".char_list().has(glyph)
    expect (Kana.of(glyph) is not none) == is_modern
  }
}

test "each form agrees with Unicode" {
  sign = each(Kana.all)
  parts = unicode.nfd("{sign}")
  match sign.form {
    :plain => expect parts == "{sign}" and not sign.spellings.is_empty()
    :voiced(plain) => expect parts == "{plain}\u{3099}"
    :circled(plain) => expect parts == "{plain}\u{309a}"
    :small(large) => expect Int(large.glyph) == Int(sign.glyph) + 1 and sign.spellings.is_empty()
  }
}
