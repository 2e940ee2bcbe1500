#!/usr/bin/env python3
"""Edits and prints a listing far larger than any that a magazine printed."""
import fcntl, json, os, pty, select, struct, subprocess, termios, time

PROGRAM = os.environ["PROGRAM"]
LINES = 20_000


def check(line):
    return sum(at * ord(char) for at, char in enumerate(line.replace(" ", ""), 1)) % 256


def saved_line(number):
    page = f'{number} IF SCORE>{number} THEN PRINT "WELL DONE, PILOT":GOTO {number + 1}'
    typed = page.replace("PILOT", "P1LOT") if number % 100 == 0 else page
    return {"entry": {"typed": typed, "check": str(check(page))}}


def printed(what):
    return subprocess.run([PROGRAM, "big.json", "--print", what], check=True, capture_output=True).stdout.decode()


def press(keys, expected):
    started, output = time.monotonic(), b""
    os.write(terminal, keys.encode())
    while expected.encode() not in output:
        assert select.select([terminal], [], [], 30)[0], f"it didn't show {expected}: {output}"
        output += os.read(terminal, 65536)
    print(f"{expected}: {time.monotonic() - started:.2f} s")


with open("big.json", "w") as file:
    json.dump({"scheme": {"sum": "weighted"}, "lines": [saved_line(n) for n in range(1, LINES + 1)]}, file)

terminal, child_end = pty.openpty()
fcntl.ioctl(terminal, termios.TIOCSWINSZ, struct.pack("HHHH", 24, 80, 0, 0))
editor = subprocess.Popen(
    [PROGRAM, "big.json"], stdin=child_end, stdout=child_end, stderr=child_end, start_new_session=True
)
try:
    page = f"{LINES + 1} PRINT " + "X;" * 120
    press("", "19,800 verified")
    press(page.replace("IN", "\x18\x18") + f"\r{check(page)}\r", "[IN]")
    press("\x12", "keep as typed")
    press("\x1b[B\r", "deduced")

    # The largest searches in a long line are of 10,000 ways, and of 100 ways with a slip.
    digits = f"{LINES + 2} PRINT " + "X;" * 120 + "1234"
    press(digits[:-4] + "\x18" * 4 + f"\r{check(digits)}\r", "clues would help")
    press("\x07" + "\t".join(["0-9"] * 4) + "\r", "Clues:")
    slipped = f"{LINES + 3} PRINT " + "X;" * 120 + "012"
    press(slipped[:-3] + f"O\x18\x18\r{check(slipped)}\r\x070-9\t0-9\r", "assume a slip")

    # With capitals only, each reading is tested again.
    press("\x14\t\t\t \r", "capitals only")
    capitals = f"{LINES + 4} PRINT " + "X;" * 120 + "ABC"
    pasted = f"\x1b[200~{capitals[:-3].lower()}\x1b[201~"
    press(pasted + "\x18" * 3 + f"\r{check(capitals)}\r\x07\ta-j\ta-j\r", "Clues:")
    os.write(terminal, b"\x11")
    while editor.poll() is None and select.select([terminal], [], [], 1)[0]:
        os.read(terminal, 65536)
    assert editor.wait(30) == 0
finally:
    editor.kill()

listing = printed("listing").splitlines()
assert len(listing) == LINES + 4 and listing[LINES] == page
record = printed("record")
assert "20,004 lines: 19,800 verified, 1 deduced, 200 failing, 3 unreadable" in record
assert f"could be:   {digits} " in record and f"could be:   {slipped} " in record
offered = [row.split("   ")[1] for row in record.splitlines() if f"could be:   {LINES + 4} " in row]
assert capitals in offered
assert all(line == line.upper() and check(line) == check(capitals) for line in offered)
for number in range(100, LINES + 1, 100):
    assert f'could be:   {number} IF SCORE>{number} THEN PRINT "WELL DONE, PILOT"' in record
