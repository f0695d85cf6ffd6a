test "a revision is the first half of the SHA-256 of a list's bytes" {
  expect Revision.of("abc") == Revision { high: 0xba78_16bf_8f01_cfea, low: 0x4141_40de_5dae_2223 }
}

test "an edit anywhere in a long list gives it another revision" {
  list = "dog\thund\n".repeat(10_000)
  var edited = copy list.bytes
  edited[each(0, 45_000, 89_999)] ^= 1
  expect Revision.of(edited) != Revision.of(list)
}
