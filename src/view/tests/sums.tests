// Changing the sum, and what that does to readings and choices.
import /src/checksum { Scheme }
import /src/entry { Entry }
import /src/key
import /src/readings
import ./desk { Desk, screen_after }

// Under a small modulus most lines have readings, and a choice often passes under the next sum too.
type SmallModulus = Int where 2 <= it <= 40

test "choosing the other sum tests every line again" {
  var desk = Desk {}
  expect desk.press("10 END\r236\r{key.sum}").contains("This would verify 0 of 1 line.")
  expect desk.press(key.right).contains("This would verify 1 of 1 line.")
  expect desk.press(key.escape).contains("0 verified, 1 failing")
  screen = desk.press("{key.sum}{key.right}\r")
  expect screen.contains("1 line: 1 verified") and screen.contains("weighted sum modulo 256")
}

test "the readings follow the sum" {
  var desk = Desk {}
  expect not desk.press("10 EDN\r236\r").contains("10 END")
  expect desk.press("{key.sum}{key.right}\r").contains("[DN] → [ND]")
}

test "the modulus and the spaces can be set, and a bad modulus is refused" {
  var desk = Desk {}
  bad = each("", "0", "1", "65537", "x")
  expect desk.press("{key.sum}\t{key.clear}{bad}\r").contains("The modulus has to be")
  expect desk.press("{key.clear}1000\t \r10 END\r344\r").contains("1 line: 1 verified")
}

test "a choice that another sum rules out can still be taken back" {
  var desk = Desk {}
  expect desk.press("{key.sum}{key.right}\r1O END\r236\r{key.readings}{key.down}\r")
    .contains("1 verified")
  expect desk.press("{key.sum}{key.left}\r").contains("0 verified, 1 failing")
  expect desk.press(key.readings).contains("0 readings pass")
  _ = desk.press("\r")
  expect desk.entry() == Entry.parse("1O END", "236")
}

test "a choice that was made under another sum doesn't hide what passes now" {
  choose_and_change_sum = "{key.readings}{key.down}\r{key.sum}{key.right}\r"
  expect screen_after("100 EN{key.smudge}\r83\r{choose_and_change_sum}").contains("100 END")
  expect screen_after("110 END\r85\r{choose_and_change_sum}").contains("It passes as it was typed")
}

test "whichever sum a choice was made under, the screen counts the readings that pass now" (
  first: SmallModulus,
  second: SmallModulus,
  is_smudged: Bool,
) {
  var desk = Desk {}
  desk.app.set_scheme(Scheme { modulus: first })
  _ = desk.press("{if is_smudged { "10 EN▒" } else { "20 X=O+O" }}\r1\r{key.readings}{key.down}\r")
  desk.app.set_scheme(Scheme { modulus: second })

  screen = desk.press("")
  count = readings.find(Scheme { modulus: second }, desk.entry(), []).readings.size
  if count == 0 {
    expect not screen.contains("You chose")
  } else {
    expect screen.contains(" {count.with_noun("reading", "readings")}")
  }
}
