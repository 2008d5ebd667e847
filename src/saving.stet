// Sends the text and the plate where they were asked for. It makes two promises:
// - If both would go to the same file, that's refused, and the file is left as it was, or absent.
// - If either name can't be saved to, as when its folder is mistyped, neither file changes.
// The plate goes first, so a later failure, such as a full disk, can leave it without the text.
import file_details
import io
import ./plate
import ./site { Site }

// The refusal of a text and a plate that would go to the same file.
pub type SameFile {}

// With no file of its own, the text is printed, and the plate isn't drawn.
pub fn deliver(text: Str, text_file: Path?, finished: Site, plate_file: Path?) {
  if plate_file is some(path) {
    try_names(path, text_file)
    io.save_or_print(path, add => add(plate.draw(finished)))
    take_back_if_shared(path, text_file)
  }

  io.save_or_print(text_file, add => add(text))
}

// Fails for whatever can be found out before any file changes. The plate's name needs no rehearsal,
// since it's saved first, and whole or not at all.
fn try_names(plate_file: Path, text_file: Path?) {
  if is_shared(plate_file, text_file) { fail SameFile {} }
  if text_file is some(path) { rehearse_save(path) }
}

// Two names for a new file can only be compared once it exists, so `try_names` lets them by.
fn take_back_if_shared(plate_file: Path, text_file: Path?) {
  if is_shared(plate_file, text_file) {
    io.remove(file_details.resolve_link(plate_file))
    fail SameFile {}
  }
}

// Whether the text would go to the plate's file, by --out or by the shell's doing. A folder isn't
// shared, since nothing can be saved to it.
fn is_shared(plate_file: Path, text_file: Path?) -> Bool {
  kind = io.stat(plate_file)?.kind
  match text_file {
    some(path) => kind != :folder and io.is_same_file(plate_file, path)
    none => kind == :file and io.is_same_file(plate_file, "/dev/stdout")
  }
}

type Abandoned {}

// Begins a save and abandons it, so that it fails as a real one would, but changes nothing.
fn rehearse_save(path: Path) {
  // Opening and closing a pipe would tell its reader that the text had ended.
  if io.stat(path)?.kind == :pipe { return }
  io.save_or_print(path, _ => fail Abandoned {}) catch Abandoned(_) {}
}
