fn Scheme.of(self, text: Str) -> Int { @value(text.char_list()) }

test "a simple sum adds the codes, with the line number's" {
  // 49 + 48 + 69 + 78 + 68 = 312
  expect Scheme {}.of("10 END") == 56
  expect Scheme { modulus: 1000 }.of("10 END") == 312
  expect Scheme {}.of("") == 0
}

test "a weighted sum multiplies each code by its position" {
  // 49 + 2 * 48 + 3 * 69 + 4 * 78 + 5 * 68 = 1004
  expect Scheme { sum: :weighted }.of("10 END") == 236
  expect Scheme { sum: :weighted, modulus: 65_536 }.of("10 END") == 1004
}

test "a space that counts has a code and a position" {
  expect Scheme { counts_spaces: true }.of("10 END") == 88

  // 49 + 2 * 48 + 3 * 32 + 4 * 69 + 5 * 78 + 6 * 68 = 1315
  expect Scheme { sum: :weighted, modulus: 1000, counts_spaces: true }.of("10 END") == 315
}

test "only a weighted sum notices a swap" {
  expect Scheme {}.of("10 EDN") == Scheme {}.of("10 END")
  expect Scheme { sum: :weighted }.of("10 EDN") != Scheme { sum: :weighted }.of("10 END")
}
