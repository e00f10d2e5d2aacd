// The file that a game is kept in. No other module touches the disk.
import file_changes { Snapshot }
import file_details
import io
import ./app { App }
import ./progress { Flaw, Progress }

// No other game starts on the file until this is dropped, unless the lock is removed or replaced.
pub type SaveFile { path: Path, lock: io.Lock }

// What the game last read from the file or wrote to it, and anything that it may have written
// since. A panic in the view takes back the view's state but not the disk's, so this is kept apart.
pub shared port OwnSaves = Versions { get, set }

pub data Versions { all: List<List<u8>> = [] }

pub fn Versions.get(self) -> List<List<u8>> { @all }

pub fn Versions.set(edit self, take all: List<List<u8>>) { @all = all }

pub type Refusal = in_use | unreadable(io.Error) | unwritable(io.Error) | flawed(Flaw)

pub fn Refusal.message(self) -> Text {
  match self {
    :in_use => "another game is using it"
    :unreadable(e) => "can't read it: {e.reason}"
    :unwritable(e) => "can't save there: {e.unquoted()}"
    :flawed(flaw) => flaw.message
  }
}

// A save is about 1 KB. This keeps a huge file that's named by mistake out of memory.
const max_bytes = 1 << 20

// Returns the game that's saved at `name`, which is in `folder`, or a new one if there's no file.
// Fails with a Refusal.
pub fn open(folder: Path, name: Path) -> (SaveFile, App) {
  file = reserve(folder, name)
  contents = file.read()
  app = if contents is some(saved) {
    App.resume(progress.decode(saved)) catch flaw { fail Refusal.flawed(flaw) }
  } else {
    App.new()
  }

  // The only sure way to know that saving works is to do it. This leaves things as they were.
  {
    if contents is some(saved) {
      Snapshot { bytes: saved }.replace_if_unchanged(file.path, saved)
      OwnSaves.set([saved])
    } else {
      file.rehearse(progress.encode(app.progress()))
    }
  } catch e {
    fail Refusal.unwritable(e)
  }

  (file, app)
}

type Abandoned {}

// Takes a save as far as its hidden draft, and drops that, so the file never exists.
fn SaveFile.rehearse(self, contents: [u8]) {
  file_changes.save_by_writer(@path, draft => {
    draft.add(contents)
    draft.sync()
    fail Abandoned {}
  }) catch Abandoned(_) {}
}

fn reserve(folder: Path, name: Path) -> SaveFile {
  // Reading a pipe or a device might never end.
  found = io.stat(name) catch e { fail Refusal.unreadable(e) }
  if found is some(stat) and stat.kind is not :file { fail Refusal.flawed(:not_a_save) }

  // Each save is a new file, so the lock is on one beside it. Two games that reach the save by
  // different links have to meet at the same lock. But saves go by `name`, as the next start will,
  // since a link may be changed during play.
  {
    io.make_folders(folder)
    target = file_details.resolve_link(name)
    SaveFile { lock: io.lock("{target}.lock", 0s), path: name }
  } catch e {
    fail if e.reason is :busy { Refusal.in_use } else { Refusal.unwritable(e) }
  }
}

fn SaveFile.read(self) -> List<u8>? {
  io.read(@path, max_bytes) catch e {
    if e.reason is :missing { return none }
    fail if e.reason is :too_large { Refusal.flawed(:not_a_save) } else { Refusal.unreadable(e) }
  }
}

// This only reads, so it works on a full disk. If it can't tell, a save will find out why.
fn SaveFile.is_seen_to_hold(self, latest: Progress) -> Bool {
  (progress.decode(file_details.open_regular_file(@path).read_all(max_bytes)) == latest) catch _ {
    false
  }
}

// Games that share a file take turns to save, and one that's stuck mustn't freeze another.
const wait_for_turn = 1s

// Fails with :changed if the file holds anything but this game's own, or these very contents.
fn SaveFile.replace(self, contents: List<u8>) {
  before = OwnSaves.get()
  allowed = before + [contents]
  OwnSaves.set(allowed)
  io.update(@path, max_bytes, wait_for_turn, found => {
    if found is some(held) and not allowed.any(own => own == held) {
      fail io.error(@path, :changed)
    }

    contents
  }) catch e {
    // A failing disk may report :other after the new file has taken its place.
    if e.reason is not :other { OwnSaves.set(before) }
    fail e
  }

  OwnSaves.set([contents])
}

// Says why a save failed. No game leaves anything there but a small file.
pub fn explain(failure: io.Error) -> Text {
  is_foreign = failure.reason is :changed | :too_large | :is_folder | :not_file
  if is_foreign { "something else changed it" } else { "{failure.reason}" }
}

// What the latest save tried to write, and why it failed, if it did.
pub type Saver { tried: Progress, pub readonly failure: io.Error? = none }

// `opened` is the progress that the file already stands for.
pub fn Saver.new(take opened: Progress) -> Saver { Saver { tried: opened } }

pub fn Saver.save_if_changed(edit self, file: SaveFile, take latest: Progress) {
  if latest != @tried { @save(file, latest) }
}

// This is for the end of a sitting, when no later change will try again, or find the file gone.
pub fn Saver.save_if_behind(edit self, file: SaveFile, take latest: Progress) {
  is_pending = latest != @tried or @failure is not none
  has_had_a_save = not OwnSaves.get().is_empty()
  if is_pending or (has_had_a_save and not file.is_seen_to_hold(latest)) { @save(file, latest) }
}

fn Saver.save(edit self, file: SaveFile, take latest: Progress) {
  @tried = latest
  @failure = none
  file.replace(progress.encode(@tried).into_bytes()) catch e { @failure = e }
}
