// Finds the arrays of a run.
import io

// An array's name is its path in the run's folder, without the ".npy".
pub type Run { folder: Path, pub readonly names: Set<Text>, pub readonly other_files: List<Text> }

pub fn list(folder: Path) -> Run {
  var run = Run { folder, names: Set(), other_files: [] }
  for entry in io.walk(folder, enter: _ => true) {
    if entry.stat.kind is :folder { continue }
    if entry.name.strip_suffix(".npy") is some(name) {
      run.names.add(name)
    } else {
      run.other_files.push(entry.name)
    }
  }

  run
}

pub fn Run.path_of(self, name: Str) -> Path {
  @folder.inside("{name}.npy") else panic("the name came from a listing")
}

pub fn is_folder(path: Path) -> Bool {
  found = io.stat(path) else fail io.error(path, :missing)
  found.kind is :folder
}

// A single file's array is named after it.
pub fn name_of_file(path: Path) -> Text {
  file_name = path.name() else return path.display()
  "{file_name}".trim_suffix(".npy")
}
