// Finds the arrays of a run.
import cores
import glob
import io
import ./stored { Stored }

// An array's name is its path in the run's folder, without the ".npy".
pub type Run { folder: Path, pub readonly arrays: Map<Text, Listed>, pub readonly extras: Extras }

// What's in a run under a name that isn't an array's.
pub data Extras {
  blind_links: List<BlindLink> = [],
  unread_files: List<Text> = [],  // the paths of those in an array format that can't be read
  skipped: List<Text> = [],
}

pub fn Extras.followed_by(self, later: Extras) -> Extras {
  Extras {
    blind_links: @blind_links + later.blind_links,
    unread_files: @unread_files + later.unread_files,
    skipped: @skipped + later.skipped,
  }
}

// A link that isn't followed, so that any arrays behind it are unknown. Unless it leads to a folder
// in its run, it leads out of that or nowhere. `error` says why it can't be read as a file.
pub data BlindLink { path: Text, is_to_folder: Bool, error: io.Error }

// What the listing showed at an array's path. The size is only used to plan the work.
pub type Listed =
  | plain_file(size: Size)
  | other(size: Size)  // a link that's followed, a pipe or a device
  | blind_link(BlindLink)

const other_formats: List<Text> = [
  ".npz", ".nc", ".nc4", ".h5", ".hdf5", ".grb", ".grb2", ".grib", ".grib2",
]

fn is_in_other_format(name: Str) -> Bool {
  lower = name.lower_ascii()
  other_formats.any(ending => lower.ends_with(ending))
}

// Whether the user asked to leave out the file or link with this path in its run.
fn is_skipped(name: Str, skip: [Text]) -> Bool {
  not name.ends_with(".npy") and skip.any(pattern => glob.matches_wildcard(pattern, name))
}

// Whether the listing has what it must for this entry of its folder.
spec fn Run.accounts_for(self, entry: io.WalkEntry, skip: [Text]) -> Bool {
  if entry.stat.kind is :folder {
    true
  } else if entry.name.strip_suffix(".npy") is some(name) {
    @arrays.has(name)  // An array is listed whatever the patterns are.
  } else {
    // Only a pattern excuses a file in another format, or a link that wasn't followed to a file.
    (any pattern in skip { glob.matches_wildcard(pattern, entry.name) })
      or @accounts_for_file(entry)
  }
}

spec fn Run.accounts_for_file(self, entry: io.WalkEntry) -> Bool {
  if entry.stat.kind is :file {
    @accounts_for_target(entry.name, entry.stat)
  } else {
    @extras.blind_links.size > 0 or any io.stat(path) returned some(target) {
      identical(path, entry.path) and @accounts_for_target(entry.name, target)
    }
  }
}

spec fn Run.accounts_for_target(self, name: Str, target: io.Stat) -> Bool {
  target.kind is not :folder and (not is_in_other_format(name) or @extras.unread_files.size > 0)
}

pub fn list(folder: Path, skip: [Text]) -> Run {
  claim if succeeds {
    any io.walk(_, _, _) returned entries {
      every entry in entries { result.accounts_for(entry, skip) }
    }
  }

  var run = Run { folder, arrays: Map(), extras: Extras {} }
  entries = io.walk(folder, enter: _ => true)
  for done, entry in entries {
    invariant every earlier in entries[..done] { run.accounts_for(earlier, skip) }

    if entry.stat.kind is :folder { continue }

    // This comes before a link is looked through, since the runtime logs one that it denies.
    if is_skipped(entry.name, skip) {
      run.extras.skipped.push(entry.name)
      continue
    }

    listed = look_at(entry)
    if entry.name.strip_suffix(".npy") is some(name) {
      run.arrays[name] = listed
    } else if listed is :blind_link(link) {
      run.extras.blind_links.push(link)
    } else if is_in_other_format(entry.name) {
      run.extras.unread_files.push(entry.path.display())
    } else {
      run.extras.skipped.push(entry.name)
    }
  }

  run
}

// A link to a file in its own run counts as a file under the link's name.
fn look_at(entry: io.WalkEntry) -> Listed {
  if entry.stat.kind is :file { return :plain_file(size_in(entry.stat)) }
  path = entry.path.display()
  target = target_of(entry.path) catch error {
    return :blind_link(BlindLink { path, is_to_folder: false, error })
  }

  if target.kind is not :folder { return :other(size_in(target)) }
  :blind_link(BlindLink { path, is_to_folder: true, error: io.error(entry.path, :not_file) })
}

fn target_of(path: Path) -> io.Stat {
  if io.stat(path) is some(target) { return target }

  // `stat` doesn't tell a missing name from a file that stands where a folder should.
  _ = io.real_path(path)
  fail io.error(path, :missing)
}

fn size_in(stat: io.Stat) -> Size { Size.of(stat.size) else 0 }

type Listing = listed(Run) | failed(io.Error)

// Lists two runs at once. If both fail, the failure is always the first one's.
pub fn list_both(was: Path, now: Path, skip: [Text]) -> (Run, Run) {
  var listings =
    cores.map([was, now], folder => Listing.listed(list(folder, skip)) catch e { :failed(e) })
  second = listings.swap_remove(1)
  (listings.swap_remove(0).into_run(), second.into_run())
}

fn Listing.into_run(take self) -> Run {
  match take self {
    :listed(run) => run
    :failed(e) => fail e
  }
}

pub fn Run.open(self, name: Str) -> Stored {
  match (@arrays.get(name) else panic("the run has this array")) {
    :plain_file(_) => stored.open_file(@path_of(name))
    :other(_) => stored.open(@path_of(name))
    :blind_link(link) => fail link.error
  }
}

fn Run.path_of(self, name: Str) -> Path {
  @folder.inside("{name}.npy") else panic("the name came from a listing")
}

pub fn Run.size_of(self, name: Str) -> Size {
  if @arrays.get(name) is some(:plain_file(size) | :other(size)) { size } else { 0 }
}

pub fn is_folder(path: Path) -> Bool {
  found = io.stat(path) else fail io.error(path, :missing)
  found.kind is :folder
}

// A single file's array is named after it.
pub fn name_of_file(path: Path) -> Text {
  file_name = path.name() else return path.display()
  "{file_name}".trim_suffix(".npy")
}

// The names that two single files' array would have in folders above them, such as t and air/t.
pub fn names_of_files(was: Path, now: Path) -> List<Text> {
  var names: List<Text> = [name_of_file(was)]
  var was_folders = folders_of(was)
  var now_folders = folders_of(now)
  while was_folders.pop() is some(folder) and folder != ".." and now_folders.pop() == folder {
    names.push("{folder}/{names[names.size - 1]}")
  }

  names
}

// The folders in a file's path as it was typed. A "." or a doubled slash doesn't add one.
fn folders_of(file: Path) -> List<Text> {
  typed = file.display()
  (folders, some(_)) = typed.cut_last('/') else return []
  folders.split('/').filter(name => name != "" and name != ".").map(name => copy name)
}
