import system { FakeDisk, FakeEnv }

with Env = FakeEnv { vars: Map.of_pairs([("HOME", "/home/reader")]), arguments: [] },
  Fs, Disk, FileInfo, FileControl = FakeDisk.new()

fn saved_after(ids: List<Text>) -> Saved {
  Saved { conversation: "c", place: Place { shown: ids } }
}

test "each feed has a place of its own" {
  var first = PlaceFile.open("/one")
  first.save(saved_after(["a"]))
  var second = PlaceFile.open("/two")
  expect second.load() is none and first.load() == saved_after(["a"])
}

test "any place is read back as it was saved" (saved: Saved) {
  var file = PlaceFile.open("/feed")
  file.save(saved)
  expect file.load() == saved
}

test "a power cut during a save leaves the old place or the new one" {
  var file = PlaceFile.open("/feed")
  file.save(saved_after(["a"]))
  Disk.power_loss_after = each(0..10)
  var is_saved = true
  file.save(saved_after(["a", "b"])) catch _ { is_saved = false }
  Disk.restart(each(0..10))
  found = file.load()
  expect found == saved_after(["a", "b"]) or (not is_saved and found == saved_after(["a"]))
}

test "after a save that fails, the earlier place can be saved again" {
  var file = PlaceFile.open("/feed")
  file.save(saved_after(["a"]))
  Disk.syncs_before_failure = each(0..2)
  expect file.save(saved_after(["a", "b"])) fails io.Error { .. }
  Disk.syncs_before_failure = none
  file.save(saved_after(["a"]))
  expect file.load() == saved_after(["a"])
}
