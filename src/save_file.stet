// The file that a game is kept in. No other module touches the disk. Its tests are in saving/.
import file_changes { Snapshot }
import file_details
import io
import ./app { App }
import ./progress { Flaw, Progress }

// A save is about 1 KB. This keeps a huge file that's named by mistake out of memory.
const max_bytes = 1 << 20

// Games that share a file take turns to save, and one that's stuck mustn't freeze another.
const wait_for_turn = 1s

// An open game's file, and all that the game knows of what it has saved there.
pub type SaveFile {
  path: Path,

  // No other game starts on the file while this is held, unless the lock is removed or replaced.
  lock: io.Lock,

  // What the game last read from the file or wrote to it, and anything that it may have written
  // since.
  own_contents: List<List<u8>>,

  tried: Progress,            // what the latest save was of, or else what the game opened with
  failure: io.Error? = none,  // why that save failed, if it did
  is_new_game: Bool,          // there was no file at the start, and nothing has changed since
}

// The open game's file is reached through this port, and isn't a part of the view's state. A panic
// in the view takes that state back, but not the disk's, and the game would forget what it wrote.
// A port's methods can't wait, so these only keep the record, and `save` does the writing.
pub shared port OpenSave = SaveFile { path, failure, has_tried, is_new_game, begin_save, end_save }

fn SaveFile.path(self) -> Path { @path }

fn SaveFile.failure(self) -> io.Error? { @failure }

fn SaveFile.has_tried(self, latest: Progress) -> Bool { @tried == latest }

fn SaveFile.is_new_game(self) -> Bool { @is_new_game }

// Returns all that this save may write over, which is the game's own and these very contents.
fn SaveFile.begin_save(edit self, take contents: List<u8>) -> List<List<u8>> {
  @is_new_game = false
  @own_contents.push(contents)
  @own_contents
}

fn SaveFile.end_save(edit self, take tried: Progress, take failure: io.Error?) {
  contents = @own_contents.pop() else panic("a save ends after it begins")
  match failure?.reason {
    none => @own_contents = [contents]

    // A failing disk may report this after the new file has taken its place.
    some(:other) => @own_contents.push(contents)
    some(_) => {}
  }

  (@tried, @failure) = (tried, failure)
}

// Why a game won't start on a file.
pub type Refusal = in_use | unreadable(io.Error) | unwritable(io.Error) | flawed(Flaw)

pub fn Refusal.message(self) -> Text {
  match self {
    :in_use => "another game is using it"
    :unreadable(e) => "can't read it: {e.reason}"
    :unwritable(e) => "can't save there: {e.unquoted()}"
    :flawed(flaw) => flaw.message
  }
}

// Returns the game that's saved at `path`, which is in `folder`, or a new one if there's no file.
// Play it with the SaveFile as `OpenSave`. Fails with a Refusal.
pub fn open(folder: Path, path: Path) -> (SaveFile, App) {
  refuse_unless_plain_file(path)
  lock = take_lock(folder, path)
  found = read_if_present(path)
  app = game_from(found)
  opened = app.progress()
  try_writing(path, found, opened) catch e { fail Refusal.unwritable(e) }

  own_contents: List<List<u8>> = if found is some(contents) { [contents] } else { [] }
  (SaveFile { path, lock, own_contents, tried: opened, is_new_game: found is none }, app)
}

// Reading a pipe or a device might never end.
fn refuse_unless_plain_file(path: Path) {
  found = io.stat(path) catch e { fail Refusal.unreadable(e) }
  if found is some(stat) and stat.kind is not :file { fail Refusal.flawed(:not_a_save) }
}

// Each save is a new file, so the lock is on one beside it. Two games that reach the save by
// different links have to meet at the same lock. But saves go by `path`, as the next start will,
// since a link may be changed during play.
fn take_lock(folder: Path, path: Path) -> io.Lock {
  {
    io.make_folders(folder)
    target = file_details.resolve_link(path)
    io.lock("{target}.lock", 0s)
  } catch e {
    fail if e.reason is :busy { Refusal.in_use } else { Refusal.unwritable(e) }
  }
}

fn read_if_present(path: Path) -> List<u8>? {
  io.read(path, max_bytes) catch e {
    if e.reason is :missing { return none }
    fail if e.reason is :too_large { Refusal.flawed(:not_a_save) } else { Refusal.unreadable(e) }
  }
}

fn game_from(found: List<u8>?) -> App {
  contents = found else return App.new()
  App.resume(progress.decode(contents)) catch flaw { fail Refusal.flawed(flaw) }
}

type Abandoned {}

// Finds a full disk or a folder that can't be written, before the player has anything to lose. This
// has to leave things as they were, so it isn't a real save, and one of those can still fail.
fn try_writing(path: Path, found: List<u8>?, opened: Progress) {
  if found is some(contents) {
    // `replace` would see that the file has these bytes already, and write nothing.
    Snapshot { bytes: contents }.replace_if_unchanged(path, contents)
  } else {
    // A new game mustn't have a file even for a moment, so this stops at a save's hidden draft.
    file_changes.save_by_writer(path, draft => {
      draft.add(progress.encode(opened))
      draft.sync()
      fail Abandoned {}
    }) catch Abandoned(_) {}
  }
}

pub fn save_if_changed(take latest: Progress) {
  if not OpenSave.has_tried(latest) { save(latest) }
}

// This is for the end of a sitting, when no later change will try again, or find the file gone.
pub fn save_if_behind(take latest: Progress) {
  is_pending = not OpenSave.has_tried(latest) or OpenSave.failure() is not none
  if is_pending or (not OpenSave.is_new_game() and not is_seen_to_hold(OpenSave.path(), latest)) {
    save(latest)
  }
}

fn save(take latest: Progress) {
  contents = progress.encode(latest).into_bytes()
  replaceable = OpenSave.begin_save(contents)
  replace(OpenSave.path(), replaceable, contents) catch e { return OpenSave.end_save(latest, e) }
  OpenSave.end_save(latest, none)
}

// Fails with :changed if the file holds anything that isn't `replaceable`. This compares bytes,
// since it asks whether someone else has written there, even if only to reformat the same progress.
fn replace(path: Path, replaceable: [List<u8>], contents: List<u8>) {
  io.update(path, max_bytes, wait_for_turn, found => {
    if found is some(held) and not replaceable.any(own => own == held) {
      fail io.error(path, :changed)
    }

    contents
  })
}

// This compares progress and not bytes, since it asks what the next start would find. So a save
// that was reformatted before the game opened it isn't written again for nothing.
// It only reads, so it works on a full disk. If it can't tell, a save will find out why.
fn is_seen_to_hold(path: Path, latest: Progress) -> Bool {
  (progress.decode(file_details.open_regular_file(path).read_all(max_bytes)) == latest) catch _ {
    false
  }
}

// Says why a save failed. No game leaves anything there but a small file.
pub fn explain(failure: io.Error) -> Text {
  is_foreign = failure.reason is :changed | :too_large | :is_folder | :not_file
  if is_foreign { "something else changed it" } else { "{failure.reason}" }
}
