test "a name is padded to ten bytes, and never cut" {
  expect label("Dutch") == "Dutch     "
  expect label("Afrikaans") == "Afrikaans "
  expect label("Portuguese") == "Portuguese"
  expect label("Luxembourgish") == "Luxembourgish"
  expect label("Éwé") == "Éwé     "
  expect label("Русский") == "Русский"
  expect label("a\u{3000}b") == "a_b       "  // The bytes are counted after the change.
}

test "white space and a tree's punctuation become underscores, one for each" {
  expect label("K'iche' (Nahuala)") == "K_iche___Nahuala_"
  expect label(" a\t\r\n[b]:;, ") == "_a____b_____"
  expect label(`="!Xóõ"’`) == `="!Xóõ"’`
}

test "a name in a matrix keeps every character but white space and a tree's punctuation" {
  white_space = "\t\n\u{b}\u{c}\r \u{85}\u{a0}\u{1680}\u{2028}\u{2029}\u{202f}\u{205f}\u{3000}"
  reserved = "{white_space}()[]:;,'".char_list()
  for code in 0..0x11_0000 {
    character = Char.of(u32(code)) else continue
    expected = if reserved.has(character) or 0x2000 <= code <= 0x200a { '_' } else { character }
    expect tree_name("{character}") == "{expected}"
  }
}

test "names clash only if they come out the same in every byte" {
  expect name_clashes(["Low German East", "Low German West", "a", "A", "a ", "a  "]).is_empty()
  expect name_clashes(["a ", "a!", "a_"]) == [`"a " and "a_" would both be named a_`]
}
