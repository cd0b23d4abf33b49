// The folder that keeps the bookings. Each pass has a file, which is written once. A small index
// says which of them are booked, and a change is made by putting a new index in its place. So a
// crash leaves all of a change or none.
//
// A pass's file that the index doesn't name is cleared away at the next save, if its pass is over,
// canceled or dropped, or it has the next id, as a booking that was cut short would. One with a
// later id stops the start. Files with other names aren't the server's, and are left alone.
import bytes { Anywhere, Bytes }
import crc
import file_details
import io
import ./damage { BadPass, Damage, Fault }
import ./direction { Direction }
import ./file_names { draft_name, id_in, index_name, pass_name, undo_name }
import ./motion { Speeds, Waypoint }
import ./mount { LastId, Mount, Offer, Snapshot }
import ./restart { Loaded }
import ./schedule { SavedPass }

const private_mode = 0o600

// The ids are earliest pass first. The dish is as it was at the last change, and where it has gone
// since follows from the rest.
data Index is Bytes {
  speeds: Speeds,
  park: Direction?,
  dish: Waypoint,
  last_id: LastId,
  ids: List<Int>,
}

// `files` has the id of each pass that may have a file, whether or not it's booked.
pub type Store { path: Path, folder: io.Folder, lock: io.Lock, files: Set<Int> }

pub data InUse { folder: Text }

InUse is Shown {
  fn text(self) -> LogLine { "another server is using {@folder}" }
}

// The new index may or may not outlast a power cut. After any other failure, nothing has changed.
pub data Unsure { cause: io.Error }

Unsure is Shown {
  fn text(self) -> LogLine { "can't tell whether a change was saved: {@cause}" }
}

// Makes the folder if it's missing, and keeps other servers out for as long as the store lasts.
pub fn Store.open(path: Path) -> Store {
  io.make_private_folders(path)
  folder = io.Folder.open_to_edit(path)
  lock = folder.lock(0s) catch io.Error { reason: :busy, .. } { fail InUse { folder: folder.name } }
  files = Set.of(folder.list_names().filter_map(name => id_in(name)))
  Store { path, folder, lock, files }
}

// Returns none if nothing has ever been saved here.
pub fn Store.load(self) -> Loaded? {
  if @files.is_empty() and not @folder.exists(index_name) { return none }
  index =
    @protect_and_read<Index>(index_name) else fail Damage.bad_index(@folder.name_of(index_name))

  // A booking that was cut short leaves a file with the next id. A later one means an old index.
  if next_id(index.last_id) is some(next) and @files.keys().max() is some(last) and last > next {
    fail Damage.newer_than_index(@folder.name_of(pass_name(last)), @folder.name_of(index_name))
  }

  var passes = List<SavedPass>(), unread = List<BadPass>()
  for id in index.ids {
    pass = @load_pass(id) catch Fault(fault) {
      unread.push(BadPass { id, fault })
      continue
    }

    passes.push(pass)
  }

  Index { speeds, park, dish, last_id, .. } = index
  Loaded { snapshot: Snapshot { speeds, park, dish, last_id, passes }, unread }
}

// The name is none if the file can't be read.
pub data Unlisted { id: Int, name: Text? }

// Returns the pass with the next id, if it has a file. The start's save will clear that away.
pub fn Store.unlisted(self, started: Mount) -> Unlisted? {
  id = try next_id(started.last_id)
  if not @files.has(id) { return none }
  pass = @load_pass(id) catch _ { return Unlisted { id, name: none } }
  Unlisted { id, name: pass.name }
}

// Returns none if every id has been given out.
fn next_id(last_id: LastId) -> Int? { last_id.checked_add(1) }

fn Store.load_pass(self, id: Int) -> SavedPass fails Fault | io.Error {
  name = pass_name(id)
  found = @protect_and_read<SavedPass>(name) catch e {
    // A stop says nothing about the file.
    if e.reason is :canceled { fail e }
    fail Fault.unreadable("{e}")
  }

  if take found is some(pass) and pass.id == id { return pass }
  fail Fault.missing_or_changed(@folder.name_of(name))
}

// Makes a file private, since one that was put back from a backup may have lost its mode, and then
// reads its value. Returns none if it's missing, or isn't as it was written.
fn Store.protect_and_read<T: Bytes<Anywhere> + Owned>(self, name: Str) -> T? {
  file = @folder.open(name) catch io.Error { reason: :missing, .. } { return none }
  if (file_details.metadata_of(file).mode & 0o077) != 0 {
    file_details.set_metadata(@folder, name, mode: private_mode)
  }

  decode<T>(file.read_all())
}

// Saves the mount that a start has arrived at. A start that fails mustn't drop a pass, so the old
// index is put back if the new one can't be synced. It's copied first, while the disk still works.
pub fn Store.save_start(edit self, started: Mount) {
  @check_path()
  if not @folder.exists(index_name) { return @commit(index_of(started)) }
  @write(undo_name, @folder.open(index_name).read_all())
  @commit(index_of(started)) catch Unsure(unsure) {
    @folder.rename(undo_name, index_name, durable: false) catch _ { fail unsure }
    @folder.sync() catch _ { fail unsure }
    fail unsure.cause
  }

  @folder.remove(undo_name, durable: false) catch _ {}  // The next start replaces it anyway.
}

// Saves the mount as it will be once it has accepted the offer.
pub fn Store.save_booking(edit self, before: Mount, offer: Offer) {
  require offer.booking.id > before.last_id, offer.position <= before.schedule.bookings.size

  @check_path()
  Offer { booking, position } = offer
  var index = index_of(before)
  index.ids.insert(position, booking.id)
  index.last_id = booking.id
  @files.add(booking.id)
  {
    // The file and its name have to be on the disk before any index that names it.
    @write(pass_name(booking.id), encode(booking.saved()))
    @folder.sync()
    @commit(index)
  } catch io.Error(e) {
    @discard(booking.id)
    fail e
  }
}

// Saves the mount as it will be once that pass is canceled.
pub fn Store.save_cancel(edit self, before: Mount, canceled: Int) {
  @check_path()
  var index = index_of(before)
  index.ids.retain(id => id != canceled)
  @commit(index)
}

// An open folder stays open wherever it's moved, but a restart goes by the path. So each save
// begins with this.
fn Store.check_path(self) {
  if io.stat(@path) is some(found) and @folder.stat() is some(own) and found.is_same_file(own) {
    return
  }

  fail io.Error {
    path: "{@folder.name} (no longer the folder that the server started on)",
    reason: :changed,
  }
}

fn index_of(current: Mount) -> Index {
  ids = current.schedule.bookings.map(booking => booking.id)
  Index {
    speeds: current.schedule.speeds,
    park: current.park,
    dish: current.dish,
    last_id: current.last_id,
    ids,
  }
}

// This takes the steps of `io.save` one by one, since it matters which of them fails.
fn Store.commit(edit self, index: Index) {
  @write(draft_name, encode(index))
  @folder.rename(draft_name, index_name, durable: false) catch e {
    if e.reason is :other | :busy { fail Unsure { cause: e } }
    fail e
  }

  @folder.sync() catch e { fail Unsure { cause: e } }
  for id in @files.difference(Set.of(index.ids)) { @discard(id) }
}

// Always makes a new file, since a leftover may have another mode, or bytes that failed to sync.
fn Store.write(self, name: Str, contents: [u8]) {
  @folder.remove(name, durable: false)
  file = @folder.create_new(name, none, mode: private_mode)
  file.add(contents)
  file.sync()
}

// A leftover does no harm, so one that can't be removed now waits for the next change.
fn Store.discard(edit self, id: Int) {
  @folder.remove(pass_name(id), durable: false) catch _ { return }
  @files.swap_remove(id)
}

// Each file is a value, followed by its checksum.
fn encode<T: Bytes<Anywhere>>(value: T) -> List<u8> {
  var contents = bytes.encode(value)
  contents.put_le32(crc.crc32c(0, contents))
  contents
}

fn decode<T: Bytes<Anywhere> + Owned>(contents: [u8]) -> T? {
  end = try Size.of(contents.size - 4)
  if contents.le32(end) != crc.crc32c(0, contents[..end]) { return none }
  bytes.try_decode<T>(contents[..end])
}

// What's written reads back as it was, so all that's proved of a plan holds when it comes back.
pub proof fn a_pass_reads_back(pass: SavedPass) { claim decode<SavedPass>(encode(pass)) == pass }

pub proof fn an_index_reads_back(current: Mount) {
  claim decode<Index>(encode(index_of(current))) == index_of(current)
}
