fn survey_of(lines: [(Str, Str)]) -> Survey {
  var listing = Listing.new()
  for (line, check) in lines {
    _ = listing.add(Entry.parse(line, check), listing.lines.size)
  }

  Survey.of(listing)
}

fn Survey.messages(self) -> List<Text> {
  @warnings.map(warnings => warnings.map(warning => warning.message()).join("; "))
}

test "jumps are matched with lines in either direction" {
  survey = survey_of([("10 GOSUB 100:GOTO 20", ""), ("020 ON X GOTO 10,100,90", "")])
  expect survey.messages()
    == ["line 100 isn't entered yet", "line 100 isn't entered yet; line 90 isn't entered yet"]
  expect survey.missing.map(number => number.digits) == ["90", "100"]
}

test "a smudged number doesn't stand for a missing line" {
  expect survey_of([("10 GOTO 2", ""), ("2▒ END", "")]).missing.size == 1
}

test "both lines with one number are pointed out" {
  repeated = "another line has this number"
  expect survey_of([("10 A", ""), ("10 B", ""), ("▒ C", ""), ("▒ D", "")]).messages()
    == [repeated, repeated, "", ""]
}

test "the search for a line to look at goes round the listing" {
  survey = survey_of([("10 END", "56"), ("20 END", "0"), ("30 END", "58"), ("40 GOTO 5", "210")])
  expect survey.count(:verified) == 3
  expect [0, 1, 2, 3].map(at => survey.next_doubt(at)) == [1, 3, 3, 1]
  expect survey_of([("10 END", "56")]).next_doubt(0) is none and survey_of([]).next_doubt(0) is none
}
