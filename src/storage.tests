import system { FakeDisk }
import ./checksum { Scheme }
import ./entry { Entry }

with Fs, Disk, FileInfo, FileControl = FakeDisk.new()

fn with_lines(count: Size) -> Listing {
  var listing = Listing.new()
  for at in 0..count { _ = listing.add(Entry.parse("{at} END", ""), at) }
  listing
}

test "a listing comes back with its scheme, its choices and its history" (scheme: Scheme) {
  var listing = Listing.new()
  _ = listing.add(Entry.parse("20 X=O+O", "161"), 0)
  _ = listing.choose(0, 1)
  _ = listing.add(Entry.parse(`3▒ PRINT "\£`, "1▒"), 1)
  _ = listing.revise(1, Entry.parse("30 END", ""))
  listing.scheme = scheme
  var storage = open("game.json").0
  storage.save("game.json", listing)
  expect open("game.json").1 == listing
}

test "a file that isn't a listing is refused" {
  contents = each(
    "",
    "10 END",
    `{"name":"x"}`,
    `{"scheme":{"modulus":0}}`,
    `{"lines":[{"entry":{"typed":"END","check":""}}]}`,
  )
  Fs.files["game.json"] = copy contents.bytes
  expect open("game.json") fails json.Error { .. }
}

test "one editor doesn't overwrite another's work" {
  var first = open("game.json").0, second = open("game.json").0
  first.save("game.json", with_lines(1))
  expect second.save("game.json", with_lines(2)) fails ChangedElsewhere {}
  expect open("game.json").1 == with_lines(1)
}

test "a failed save doesn't stop the next one" {
  var storage = open("game.json").0
  simulate(
    () => for count in 1..=2 {
      storage.save("game.json", with_lines(count)) catch _ {}
    }
  )
  storage.save("game.json", with_lines(3))
  expect open("game.json").1 == with_lines(3)
}

test "a power cut leaves the old listing or the new one, and the new one if it was saved" {
  var storage = open("game.json").0, is_saved = true
  storage.save("game.json", with_lines(1))
  Disk.power_loss_after = each(0..12)
  storage.save("game.json", with_lines(2)) catch _ { is_saved = false }
  Disk.restart(each(0..10))
  found = open("game.json").1
  expect found == with_lines(2) or not is_saved and found == with_lines(1)
}
