import sim
import system { FakeDisk, FakeLog }
import ./fixtures { confirmed, passage }

with Log = FakeLog.new(), Fs, Disk, FileInfo, FileControl = FakeDisk.new()

test "whatever fails during a save, the decisions are the old ones or the new ones" {
  before = confirmed("Jo. 1:1, ibid.")
  var after = copy before
  after.decide(0, :confirm(:fixed(passage("Joel 1:1"))))
  io.make_folders("out")
  save("out", before)

  is_saved = simulate(() => sim.with_crashes(() => {
    save("out", after) catch _ { return false }
    true
  }))

  Disk.restart(Sim.below(9))
  loaded = load("out", before.work, drops_stale: false)
  expect loaded.entries == after.entries or (not is_saved and loaded.entries == before.entries)
}

fn read_if_there(path: Path) -> Text? {
  io.read_text(path) catch io.Error { reason: :missing, .. } { return none }
}

test "whatever fails during a save, the file of links and the index never disagree" {
  before = confirmed("Jo. 1:1, ibid.")
  var after = copy before
  after.decide(0, :confirm(:fixed(passage("Joel 1:1"))))
  io.make_folders("out")
  save("out", before)

  is_saved = simulate(() => sim.with_crashes(() => {
    save("out", after) catch _ { return false }
    true
  }))

  Disk.restart(Sim.below(9))
  (links, index) = (read_if_there("out/links.csv"), read_if_there("out/index.txt"))
  shown = if links == exports.links_csv(after) { after } else { before }
  expect links == exports.links_csv(shown)
  expect index == exports.reverse_index(shown) or (index is none and not is_saved)
  expect shown.entries == after.entries or not is_saved
}

test "whatever fails during the first save, the folder still opens" {
  queue = confirmed("Jo. 1:1, ibid.")
  io.make_folders("out")
  simulate(() => sim.with_crashes(() => {
    save("out", queue) catch _ {}
  }))

  Disk.restart(Sim.below(9))
  loaded = load("out", queue.work, drops_stale: false)
  expect loaded.entries == queue.entries or loaded.entries == Review.new(queue.work).entries
}
