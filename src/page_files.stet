// The rules for which files a run may write its pages to.
import cli
import io
import system { Disk }
import ./failures { Failure }

const page_start = "<svg"

pub type Page = sheet | key | hint_sheet

// A page, and the file that it's to be saved in.
pub data Target { page: Page, file: cli.File }

fn check_separate(one: cli.File, other: cli.File) {
  claim if succeeds { io.is_same_file(one.path(), other.path()) returned false }

  // `is_within` also catches two names for a file that doesn't exist yet.
  is_clash = (io.is_same_file(one.path(), other.path())
      or io.is_within(one.path(), other.path())) catch e {
    fail Failure.bad_input("{e}")
  }

  if is_clash {
    fail Failure.bad_input("\"{one.text()}\" and \"{other.text()}\" have to be separate files")
  }
}

// Refuses a page's file that's the list, and then one that's another page's.
pub fn check_all_separate(list: cli.File, targets: [Target]) {
  claim if succeeds {
    every target in targets { check_separate(list, target.file) returned _ }
  }

  for target in targets { check_separate(list, target.file) }
  for at, target in targets {
    for later in targets[at + 1..] { check_separate(target.file, later.file) }
  }
}

// /dev/stdout leads to an ordinary file if the output is sent to one. But a save doesn't follow
// such a link, and only adds to the stream.
fn is_stream(path: Path) -> Bool {
  io.stat_no_follow(path)?.kind == :link and Disk.save_target(path) is :same
}

// Whether saving a page here would replace anything but an empty file or an earlier page.
fn would_lose_file(path: Path) -> Bool {
  stat = io.stat(path) else return false
  if stat.kind != :file or stat.size == 0 or is_stream(path) { return false }
  start = io.open(path).read_exact(0, page_start.size) else return true
  start != page_start.bytes
}

fn check_replaceable(file: cli.File) {
  claim if succeeds { would_lose_file(file.path()) returned false }

  would_lose = would_lose_file(file.path()) catch e { fail Failure.bad_input("{e}") }
  if would_lose {
    fail Failure.bad_input("\"{file.text()}\" isn't an SVG page, so it won't be replaced")
  }
}

fn save(file: cli.File, picture: Str) {
  io.save_or_print(file.path(), add => add(picture)) catch e { fail Failure.lost_output("{e}") }
}

// Draws and saves each page in turn, or saves none if any file mustn't be replaced.
pub fn save_all(targets: [Target], draw: fn(Page) -> Text) {
  for target in targets { check_replaceable(target.file) }
  for at, target in targets {
    // A link to a new file, or a name on a disk that ignores capitals, only clashes once it exists.
    for earlier in targets[..at] { check_separate(earlier.file, target.file) }
    save(target.file, draw(target.page))
  }
}
