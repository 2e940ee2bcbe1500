test "a change is put in words" {
  expect describe("1O END", "10 END") == ["letter O → digit 0"]
  expect describe("10▒END", "10 END") == ["▒ → space"]
  expect describe("10 EDN", "10 END") == ["[DN] → [ND]"]
  expect describe("10 EDN▒", "10 END:") == ["▒ → :", "[DN] → [ND]"]
}
