// Each letter is a language.
fn choose_among(jobs: [Str], loaded: Str) -> Int? {
  choose(
    jobs.map(letters => Job { block: Block.all()[0], languages: languages_of(letters) }),
    Set.of(languages_of(loaded)),
  )
}

fn languages_of(letters: Str) -> List<Text> { letters.char_list().map(letter => "{letter}") }

test "a job that needs no loading comes first, even a small one" {
  expect choose_among(["abcz", "ab", "xy"], loaded: "abc") == 1
}

test "if every job needs loading, the one that reuses the most comes first" {
  expect choose_among(["xy", "az", "abxyz"], loaded: "abc") == 2
}

test "of equally good jobs, the first is chosen" {
  expect choose_among(["xy", "pq"], loaded: "") == 0
  expect choose_among(["xy", "az", "bz"], loaded: "ab") == 1
}

expect choose_among([], loaded: "a") is none
