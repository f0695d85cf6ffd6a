fn expect_each_pair_in_one_block(languages: [Text]) {
  var seen = Set<Pair>()
  for block in Block.all() {
    for pair in block.pairs(languages) {
      expect seen.add(pair)
      expect pair.block() == block
      expect block.involves(pair.first) and block.involves(pair.second)
    }
  }

  expect seen.size == languages.size * (languages.size - 1) / 2
}

test "every pair is in exactly one block" {
  expect_each_pair_in_one_block(List.filled_by(each(0, 1, 2, 60), number => "language {number}"))
}

test "every pair is in exactly one block, whatever the languages are named" (names: List<Text>) {
  expect_each_pair_in_one_block(Set.of(names).keys())
}

test "each block has its own name and number" {
  expect Set.of(Block.all().map(block => block.name())).size == 136
  expect Set.of(Block.all().map(block => block.number())).size == 136
}

test "a language's group never changes between versions" {
  expect Pair.of("Danish", "English")?.block().name() == "4c"
}
