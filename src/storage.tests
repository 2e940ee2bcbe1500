import system { FakeDisk }
import ./checksum { Scheme }
import ./entry { Choice, Entry }
import ./listing { Line }

with Fs, Disk, FileInfo, FileControl = FakeDisk.new()

fn with_lines(count: Size) -> Listing {
  var listing = Listing.new()
  for at in 0..count { _ = listing.add(Entry.parse("{at} END", ""), at) }
  listing
}

test "a listing comes back with its scheme, its choices and its history" (scheme: Scheme) {
  var listing = Listing.new()
  _ = listing.add(Entry.parse("20 X=O+O", "161"), 0)
  _ = listing.choose(0, 1)
  _ = listing.add(Entry.parse(`3▒ PRINT "\£`, "1▒"), 1)
  _ = listing.revise(1, Entry.parse("30 END", ""))
  listing.scheme = scheme
  var storage = open("game.json").0
  storage.save("game.json", listing)
  expect open("game.json").1 == listing
}

test "clues come back just as they were typed, and so do those of a choice" {
  var listing = Listing.new()
  listing.set_clues(listing.add(Entry.parse("900 DATA 1▒▒", "79"), 0), ["38", "0-9"])
  _ = listing.choose(0, 0)
  listing.set_clues(0, [` "\ `, ""])
  var storage = open("game.json").0
  storage.save("game.json", listing)
  expect open("game.json").1 == listing
}

// Volunteers already have files like this one, so it has to stay readable.
test "a file that an earlier session saved is read" {
  contents = """
    \{
      "scheme": \{ "sum": "weighted", "modulus": 1000, "counts_spaces": true },
      "lines": [
        \{
          "entry": \{
            "typed": "20 X=O+O",
            "check": "161",
            "choice": \{ "reading": "20 X=O+0", "rivals": ["20 X=0+O"] }
          },
          "earlier": [\{ "typed": "20 X=▒", "check": "1▒" }]
        }
      ]
    }
    """
  Fs.files["game.json"] = copy contents.bytes
  listing = open("game.json").1 else panic("the file is there")
  expect listing.scheme == Scheme { sum: :weighted, modulus: 1000, counts_spaces: true }
  expect not listing.scheme.is_capitals_only
  choice = Choice { reading: "20 X=O+0", rivals: ["20 X=0+O"] }
  expect listing.lines == [
    Line {
      entry: Entry { typed: "20 X=O+O", check: "161", choice },
      earlier: [Entry { typed: "20 X=▒", check: "1▒" }],
    },
  ]
}

test "a file that isn't a listing is refused" {
  contents = each(
    "",
    "10 END",
    `{"name":"x"}`,
    `{"scheme":{"modulus":0}}`,
    `{"lines":[{"entry":{"typed":"END","check":""}}]}`,
    `{"lines":[{"entry":{"typed":"1 ▒","check":""},"clues":["£"]}]}`,
    `{"lines":[{"entry":{"typed":"1 ▒","check":""},"clues":["3","8"]}]}`,
  )
  Fs.files["game.json"] = copy contents.bytes
  expect open("game.json") fails json.Error { .. }
}

test "one editor doesn't overwrite another's work" {
  var first = open("game.json").0, second = open("game.json").0
  first.save("game.json", with_lines(1))
  expect second.save("game.json", with_lines(2)) fails ChangedElsewhere {}
  expect open("game.json").1 == with_lines(1)
}

test "a failed save doesn't stop the next one" {
  var storage = open("game.json").0
  simulate(
    () => for count in 1..=2 {
      storage.save("game.json", with_lines(count)) catch _ {}
    }
  )
  storage.save("game.json", with_lines(3))
  expect open("game.json").1 == with_lines(3)
}

test "a power cut leaves the old listing or the new one, and the new one if it was saved" {
  var storage = open("game.json").0, is_saved = true
  storage.save("game.json", with_lines(1))
  Disk.power_loss_after = each(0..12)
  storage.save("game.json", with_lines(2)) catch _ { is_saved = false }
  Disk.restart(each(0..10))
  found = open("game.json").1
  expect found == with_lines(2) or not is_saved and found == with_lines(1)
}
