import ./entry { Entry }

fn survey_of(lines: [(Str, Str)]) -> Survey {
  var listing = Listing.new()
  for (line, check) in lines {
    _ = listing.add(Entry.parse(line, check), listing.lines.size)
  }

  Survey.of(listing)
}

fn Survey.messages(self) -> List<Text> {
  @warnings.map(warnings => warnings.map(warning => warning.message()).join("; "))
}

test "jumps are matched with lines in either direction" {
  survey = survey_of([("10 GOSUB 100:GOTO 20", ""), ("020 ON X GOTO 10,100,90", "")])
  expect survey.messages()
    == ["line 100 isn't entered yet", "line 100 isn't entered yet; line 90 isn't entered yet"]
  expect survey.missing.map(number => number.digits) == ["90", "100"]
}

test "a smudged number doesn't stand for a missing line" {
  expect survey_of([("10 GOTO 2", ""), ("2▒ END", "")]).missing.size == 1
}

test "both lines with one number are pointed out" {
  repeated = "another line has this number"
  expect survey_of([("10 A", ""), ("10 B", ""), ("▒ C", ""), ("▒ D", "")]).messages()
    == [repeated, repeated, "", ""]
}

test "the search for a line to look at goes round the listing" {
  survey = survey_of([("10 END", "56"), ("20 END", "0"), ("30 END", "58"), ("40 GOTO 5", "210")])
  expect survey.count(:verified) == 3
  expect [0, 1, 2, 3].map(at => survey.next_doubt(at)) == [1, 3, 3, 1]
  expect survey_of([("10 END", "56")]).next_doubt(0) is none and survey_of([]).next_doubt(0) is none
}

// The rest of this file draws a program, writes it out as BASIC, and knows its jumps from how it
// was drawn. There are few numbers, so that jumps often meet their lines.
table Number | value: Int {
  zero       | 0
  nine       | 9
  ten        | 10
  ninety     | 90
  hundred    | 100
}

// `#` stands for a number.
table Target | form: Str | is_plain: Bool {
  plain      | "#"       | true
  padded     | "00#"     | true
  variable   | "A#"      | false
  sum        | "#+A"     | false
  element    | "T(1,#)"  | false
  smudged    | "#▒"      | false
}

table Phrase | form: Str                  | jumps: Bool {
  goto       | "GOTO #"                   | true
  go_sub     | "GO SUB #"                 | true
  then       | "IF X>PRIN THEN #"         | true
  otherwise  | "IF A THEN DATAX=1 ELSE #" | true
  restore    | "RESTORE #"                | true
  run        | "IF A THEN RUN #"          | true
  trap       | "TRAP #"                   | true
  go_back    | "RETURN #"                 | true
  string     | `PRINT "GOTO #:REM'"`      | false
  new_row    | "IF A PRINT A'#"           | false
  values     | "DATA IT'S,GOTO #"         | false
  variable   | "REMAIN=#"                 | false
  poke       | "POKE A,#"                 | false
}

table Comment | text: Str {
  absent      | ""
  remark      | ":REM X=1:GOTO 77"
  apostrophe  | ":A=1 ' THEN 77"
}

type Destinations = List<(Target, Number)> where 1 <= it.size <= 4
type DrawnStatement = phrase(Phrase, Target, Number) | on_goto(Destinations)
type DrawnStatements = List<DrawnStatement> where it.size <= 4

// A line with no `number` has a smudged one.
data DrawnLine {
  number: Number?,
  statements: DrawnStatements,
  comment: Comment,
  is_crunched: Bool,
  is_lowercase: Bool,
}

type DrawnProgram = List<DrawnLine> where it.size <= 6

fn Target.write(self, number: Number) -> Text { @form.replace("#", "{number.value}") }

fn DrawnStatement.write(self) -> Text {
  match self {
    :phrase(phrase, target, number) => phrase.form.replace("#", target.write(number))
    :on_goto(list) => "ON X GOTO {list.map(((target, number)) => target.write(number)).join(", ")}"
  }
}

fn DrawnLine.write(self) -> Text {
  var code = (["CLS"] + @statements.map(statement => statement.write())).join(" : ")
  if @is_crunched { code = code.replace(" ", "") }
  if @is_lowercase { code = code.lower_ascii() }
  "{if @number is some(number) { "{number.value}" } else { "9▒" }} {code}{@comment.text}"
}

fn DrawnLine.jumps_to(self, number: Number) -> Bool {
  @statements.any(statement => match statement {
    :phrase(phrase, target, to) => phrase.jumps and target.is_plain and to == number
    :on_goto(list) => list.any(((target, to)) => target.is_plain and to == number)
  })
}

test "a statement has the same jumps whichever statement is beside it" {
  is_crunched = each(false, true)
  for first in Phrase.all {
    // DATA runs to the next colon, so it has no ELSE.
    joint = if first is :values { ":" } else { "ELSE" }
    for second in Phrase.all {
      (before, after) = (first.form.replace("#", "10"), second.form.replace("#", "90"))
      line = "5 IF B THEN {before} {joint} {after}"
      survey = survey_of([(if is_crunched { line.replace(" ", "") } else { line }, "")])
      expected = [(first, "10"), (second, "90")].filter(pair => pair.0.jumps).map(pair => pair.1)
      expect survey.missing.map(number => number.digits).join(" ") == expected.join(" ")
    }
  }
}

test "a program's missing lines are those that it jumps to and doesn't have" (
  program: DrawnProgram,
) {
  texts = program.map(line => line.write())
  survey = survey_of(texts.map(text => (text[..], "")))
  absent = Number.all.filter(number => not program.any(line => line.number == number))
  missing = absent.filter(number => program.any(line => line.jumps_to(number)))
  expect survey.missing.map(number => number.digits) == missing.map(number => "{number.value}")

  for line in program {
    var expected = absent
      .filter(number => line.jumps_to(number))
      .map(number => "line {number.value} isn't entered yet")
    if line.number is not none and program.count(other => other.number == line.number) > 1 {
      expected.push("another line has this number")
    }

    at = survey.listing.lines.find_where(other => other.entry.typed == line.write())
    warnings = survey.warnings[at else panic("a line was lost")]
    expect warnings.map(warning => warning.message()).sorted() == expected.sorted()
  }
}
