fn jumps_in(line: Str) -> Text { targets(line).map(target => target.digits).join(" ") }

test "each kind of jump is found" {
  keyword =
    each("GOTO", "GO TO", "goto", "GOSUB", "GO SUB", "IF A THEN", "RESTORE", "RESUME", "RUN")
  expect jumps_in("10 {keyword} 0500") == "500"
  expect jumps_in("10 IF A THEN 20 ELSE 30") == "20 30"
  expect jumps_in("10 IF A THEN GOSUB 20:GOTO 30 ELSE RESTORE 40") == "20 30 40"
  expect jumps_in("10IFA=1THEN90") == "90"
  expect jumps_in("10 ON X GOTO 20, 30,,4▒,20,50:END") == "20 30 50"
}

test "TRAP and RETURN jump if they have a number" {
  expect jumps_in("10 {each("TRAP", "RETURN")} 500") == "500"
  expect jumps_in("10 TRAP1=5:PRINT TRAP2:RETURN:TRAP") == ""
}

test "a computed target doesn't hide the rest of ON's list" {
  expect jumps_in("33 ON X GOTO 132,A,133") == "132 133"
  expect jumps_in("10 ON X GOSUB A,20+B,30") == "30"
  expect jumps_in(`10 IF A ON X GOTO 20,T(1,25,2),VAL(",26")+LEN",27",30`) == "20 30"
}

test "commas outside ON's list don't mark targets" {
  expect jumps_in("10 ON X GOTO 20,A{each(":", " ELSE ", " ' ")}POKE A,30") == "20"
  expect jumps_in("10 ON F(1,15) GOTO 20") == "20"
  expect jumps_in(each("10 IF MOON THEN POKE A,30", "10 GOTOXY A,30")) == ""
}

test "strings, comments and data aren't code" {
  expect jumps_in(`10 PRINT "GOTO 20:REM":GOTO 30`) == "30"
  expect jumps_in(`10 PRINT "GOTO 20`) == ""
  expect jumps_in("10 GOSUB 20:REM X:GOTO 30") == "20"
  expect jumps_in("10 IF A THEN REM GOTO 30") == ""
  expect jumps_in("10 GOSUB 20 ' then 30") == "20"
  expect jumps_in(`10 DATA GOTO 20,"A:GOTO 25",IT'S:GOTO 30`) == "30"
}

test "what only looks like a comment doesn't hide a jump" {
  expect jumps_in("10 PREMIUM=1:GOTO 30") == "30"
  expect jumps_in("10 IF A THEN PRINT A'B:GOTO 30") == "30"
}

test "a statement can follow a condition with no THEN" {
  expect jumps_in("10 IF A=1 {each("GOTO", "RESTORE", "RESUME", "RUN")} 30") == "30"
  expect jumps_in("10 IF A {each("PRINT", "INPUT")} A'B:GOTO 30") == "30"
  expect jumps_in("10 ON X RESTORE 20,A,30") == "20 30"
}

test "a word that ends in PRINT or INPUT hides no jump" {
  expect jumps_in("10 {each("LPRINT", "LINE INPUT")} A'B:GOTO 30") == "30"
  expect jumps_in("10 IF X>{each("PRIN", "INPU")} THEN 30") == "30"
  expect jumps_in("10 PRINT HEN1,RUN2") == ""
}

test "a name that runs into the next keyword hides no jump" {
  expect jumps_in("10 IF A THEN PRINT JEWELS ELSE 300") == "300"
  expect jumps_in("10 IF INGOT ON X GOTO A,300") == "300"
}

test "a line has the same jumps whichever piece of a keyword its variable is named with" {
  line = each(
    "IF @ THEN 30",
    "IF @ GOTO 30",
    "IF @ RESTORE 30",
    "IF @ ON X GOTO A,30",
    "IF @ PRINT A'B:GOTO 30",
    "IF A THEN PRINT @ ELSE 30",
    "IF A THEN @=1 ELSE 30",
    "IF A THEN RUN 30 ELSE @=1",
    "ON @ GOSUB @,30",
  )
  for keyword in Keyword.all {
    for cut in 1..keyword.text.size {
      for name in ["X{keyword.text[..cut]}", "{keyword.text[cut..]}X"] {
        expect (name, jumps_in("10 {line.replace("@", name)}")) == (name, "30")
      }
    }
  }
}

test "a variable that begins like a keyword is still a variable" {
  name = each("REMAIN", "REM$", "REM1%", "REMA▒N ", "remain(I,2)", "DATAX", "DATA$(1)", "RUN1$")
  expect jumps_in("9 {name}=5:GOTO 112") == "112"
  expect jumps_in("9 IF A THEN {name}=5 ELSE 112") == "112"
}

test "a jump that runs on into ELSE isn't a variable" {
  expect jumps_in("10IFA=1THENRESTORE100ELSEA=1") == "100"
  expect jumps_in("10IFERR=5THENRESUME100ELSEPRINTCHR$(7)") == "100"
}

test "a comment needs no space after REM, and may look like an assignment after one" {
  comment = each("REM", "REMARK", "REM=====", "REM(C)", "REM AIN=5", "REMARK THAT X=5")
  expect jumps_in("9 {comment}:GOTO 112") == ""
}

test "a target that isn't a plain number is left out" {
  expect jumps_in(each("10 GOTO 100+X", "10 GOTO X", "10 GOTO 1▒0", "10 GOTO 10▒", "10 GOTO")) == ""
  expect jumps_in("10 RUN1=5:PRINT RERUN2") == ""
}

test "0 is a line, except to ON ERROR and RESUME" {
  expect jumps_in("10 ON ERROR GOTO 0:RESUME 0") == ""
  expect jumps_in("10 ON ERROR GOTO 90:GOTO 0") == "90 0"
  expect jumps_in("10 ON ERROR IF A THEN 0") == "0"
  expect jumps_in("10 IF A RESUME 0") == ""
}

test "a jump is found after any string" (text: Text, target: u16) {
  _ = targets(text)
  expect jumps_in("10 A$=\"{text.replace("\"", "")}\":GOTO {target}") == "{target}"
}
