import system { FakeDisk }
import ./samples { at, copy_files, flyover, straight_up, try_to_cancel, usual_speeds }
import ./track { Track }

with Fs, Disk, FileInfo, FileControl = FakeDisk.new()

type Station { store: Store, mount: Mount }

fn Station.new(park: Direction? = none) -> Station {
  var station = Station { store: Store.open("data"), mount: Mount(usual_speeds, 1500, park, 0) }
  station.store.save_start(station.mount)
  station
}

fn Station.book(edit self, take points: List<Waypoint>) {
  offer = @mount.offer("sat", "key", Track(points))
  @store.save_booking(@mount, offer)
  @mount.accept(offer)
}

fn Station.cancel(edit self, id: Int) {
  @store.save_cancel(@mount, id)
  expect try_to_cancel(edit @mount, id, "key")
}

fn save_two_passes() {
  var station = Station()
  station.book([at(100, 0, 0)])
  station.book([at(200, 0, 0)])
}

// Fails for any damage, as a start that drops nothing would.
fn load(folder: Path = "data") -> Snapshot? {
  loaded = try Store.open(folder).load()
  if not loaded.unread.is_empty() { fail Damage.bad_passes(loaded.unread) }
  loaded.snapshot
}

fn expect_damaged(file: Str) {
  expect load() fails e and "{e}".starts_with("what's saved is damaged: {file} is missing")
}

test "a new folder has nothing saved" { expect load() is none }

test "the mount loads as it was at the last change" {
  var station = Station(each(none, some(straight_up)))
  station.book(flyover(1000, 8800))
  station.book([at(2000, 0, 0)])
  station.book([at(3000, 0, 0)])
  station.mount.advance(5)
  station.cancel(2)
  station.book([at(500, 0, 0)])
  saved = station.store.load()?.snapshot else panic("it was saved")
  expect Mount.restore(saved, 1500) == station.mount
}

test "a change clears away the passes that are over or canceled, and no other file" {
  for name in ["notes", "pass-01", "pass-x"] { Fs.files["data/{name}"] = [] }
  var station = Station()
  for time in [100, 200, 300] { station.book([at(time, 0, 0)]) }
  station.mount.advance(101)
  station.cancel(3)
  expect io.list_names("data") == ["notes", "pass-01", "pass-2", "pass-x", "schedule"]
}

test "only one store is open on a folder at a time" {
  _first = Store.open("data")
  expect Store.open("data") fails InUse { .. }
}

fn mode_of(path: Path) -> Int { file_details.metadata_of(io.open(path)).mode }

test "the folder and its files are private, even a file that was put back with another mode" {
  save_two_passes()
  expect mode_of("data") == 0o700
  file_details.chmod("data/pass-2", 0o644)
  _ = load()
  for name in io.list_names("data") { expect mode_of("data/{name}") == 0o600 }
}

test "any byte that's changed, and any file that's cut short or missing, is damage" {
  save_two_passes()
  name = each("data/schedule", "data/pass-1", "data/pass-2")
  whole = copy Fs.files.get(name) else panic("it was saved")
  for position in 0..whole.size {
    var changed = copy whole
    changed[position] ^= 1
    for contents in [changed, copy whole[..position]] {
      Fs.files[name] = contents
      expect_damaged(name)
    }
  }

  io.remove("data/{name.trim_prefix("data/")}")
  expect_damaged(name)
}

test "one pass's file in the place of another's is damage" {
  save_two_passes()
  io.save("data/pass-1", io.read("data/pass-2"))
  expect_damaged("data/pass-1")
}

test "an index from before two bookings is refused" {
  _ = Station()
  first_index = io.read("data/schedule")
  save_two_passes()
  io.save("data/schedule", first_index)
  expect load() fails Damage.newer_than_index("data/pass-2", "data/schedule")
}

test "what a crash leaves of an unfinished booking isn't damage" {
  save_two_passes()
  for name in ["pass-3", "schedule.new"] { Fs.files["data/{name}"] = [1, 2] }
  expect load()?.passes.size == 2
}

// What's at the path `data` while a change is saved.
type Occupant = own_folder | link_to_own | nothing | a_copy | link_to_copy | empty_folder | a_file

type Change = start | book | cancel
type Steps = List<(Occupant, Change)> where it.size <= 20

// The store's own folder has been moved to `old`. Returns whether `data` then leads to it.
fn occupy(occupant: Occupant) -> Bool {
  match occupant {
    :own_folder => io.rename("old", "data")
    :link_to_own => file_details.make_symlink("old", "data")
    :nothing => {}
    :a_copy => copy_files("old", "data")
    :link_to_copy => {
      copy_files("old", "spare")
      file_details.make_symlink("spare", "data")
    }
    :empty_folder => io.make_private_folders("data")
    :a_file => io.save("data", "text")
  }

  occupant is :own_folder | :link_to_own
}

fn Station.make(edit self, change: Change) {
  match change {
    :start => @store.save_start(@mount)
    :book => @book([at(200 + 100 * @mount.last_id, 0, 0)])
    :cancel => @cancel(@mount.schedule.bookings[0].id)
  }
}

test "a change is saved where a restart will look, or else fails and touches nothing" (
  steps: Steps,
) {
  var station = Station()
  for (occupant, change) in steps {
    if station.mount.schedule.bookings.is_empty() { station.make(:book) }
    station.mount.advance(min(station.mount.dish.time + 1, 99))
    io.rename("data", "old")
    if occupy(occupant) {
      station.make(change)

      // The restart is on a copy, since the folder is locked.
      copy_files("data", "spare")
      saved = load("spare") else panic("it was saved")
      expect Mount.restore(saved, 1500) == station.mount
    } else {
      changes_before = Fs.changes_tried
      expect station.make(change) fails io.Error { .. }
      expect Fs.changes_tried == changes_before
    }

    io.remove_tree("spare")
    if occupant is not :own_folder {
      io.remove_tree("data")
      io.rename("old", "data")
    }
  }
}

// These come before the number in a stranger's file name. Only the first is the server's spelling.
const spellings: List<Text> = ["pass-", "pass-0", "pass--", "pass-+", "pass- ", "Pass-"]

type Spelling = Int where 0 <= it < 6
type FileNumber = Int where it == 0 or it >= 4

test "strangers' files are never removed, and any that stops a start is named" (
  strangers: List<(Spelling, FileNumber)>,
) {
  save_two_passes()
  var highest = 0
  for (spelling, number) in strangers {
    Fs.files["data/{spellings[spelling]}{number}"] = [1, 2]
    if spelling == 0 { highest = max(highest, number) }
  }

  names = io.list_names("data")
  var store = Store.open("data")
  if highest > 0 {
    expect store.load() fails e
      and "{e}".starts_with("the file data/pass-{highest} is newer than data/schedule")
  } else {
    saved = store.load() else panic("it was saved")
    expect saved.unread.is_empty()
    store.save_start(Mount.restore(saved.snapshot, 1500))
  }

  expect io.list_names("data") == names
}
