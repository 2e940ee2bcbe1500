import ./entry { text_of }

fn allowed(clue: Str) -> Text { text_of(allowed_by(clue)) }

test "a clue lists characters, and repeats count once" {
  expect allowed(each("38", "83", "3838")) == "38"
  expect allowed(" ") == " " and allowed("., ") == " ,."
  expect allowed("0-53-9") == "0123456789"
}

test "an empty clue allows all 95 characters" {
  expect allowed("").size == 95 and allowed("").starts_with(" !") and allowed("").ends_with("}~")
}

test "two digits, capitals or small letters with a hyphen between them are a range" {
  expect allowed("0-9.") == ".0123456789"
  expect allowed("x-zA-C") == "ABCxyz"
  expect allowed("5-5") == "5"
}

test "any other hyphen stands for itself" {
  expect allowed("+-/") == "+-/"
  expect allowed("9-0") == "-09"
  expect allowed("0-A") == "-0A" and allowed("A-z") == "-Az"
  expect allowed(each("-5", "5-", "5--5")) == "-5"
  expect allowed(each("-", "---")) == "-"
}

test "a clue is read from the left" {
  expect allowed("a-c-e") == "-abce"
  expect allowed("9-0-2") == "-0129"
}

test "a clue holds only printable ASCII" {
  stray = each('£', '▒', '\t', '\x7f')
  expect stray_character("3{stray}8") == stray
  expect stray_character(text_of(printable)) is none
}
