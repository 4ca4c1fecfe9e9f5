// The command: reads the list, makes one set of puzzles, and writes it out.
import cli
import io
import system { Disk }
import ./grades { Grade }
import ./hint_sheet
import ./hints { HintKind }
import ./key
import ./listing
import ./puzzle_sets { PuzzleSet, Request }
import ./puzzles
import ./sheet
import ./titles { Title }
import ./word_list { Group, WordList }

const usual_count = 6
const page_start = "<svg"

// A fresh seed is short enough to copy from a printed page.
const fresh_seeds = 100_000

type Count = Int where 1 <= it <= 8, "must be from 1 to 8, to fit on a page"

// Weaves words from your list into rows of letters, and prints them with their answers.
data Options {
  list: cli.File,          // groups of words, such as "Foods: apple, bread"
  grade: Grade = :medium,  // easy and medium weave two words, and hard and expert three
  group: List<Text>,       // only weave words from this group
  count: Count?,           // how many puzzles, from 1 to 8 (default: up to 6)
  seed: u32?,              // make the same puzzles as an earlier run
  title: cli.AnyText?,     // head the pages with your own title, of up to 60 characters
  hint: HintKind?,         // print a hint for each row
  sheet: cli.File?,        // save the puzzles here, as SVG
  key: cli.File?,          // save their answers here, as SVG
  hint_sheet: cli.File?,   // save the puzzles with their hints here, as SVG
} where hint_sheet is none or hint is not none, "--hint-sheet needs --hint, to choose the kind"

Options is cli.Cli {
  list as "LIST",
  grade as "--grade",
  group as "--group NAME",
  count as "-n --count",
  title as "--title TEXT",
  hint as "--hint KIND"
}

type Failure = bad_input(Text) | too_few(Text) | lost_output(Text)

// A run makes one set, from all of the text that it read, and that set goes to every output.
claim before puzzle_sets.make(_, _) { not puzzle_sets.make called }

claim before word_list.parse(text) {
  last io.read_text(_, _) returned contents and contents == text
}

claim before puzzle_sets.make(list, _) { word_list.parse returned list }
claim before sheet.svg(set) { puzzle_sets.make returned set }
claim before key.svg(set) { puzzle_sets.make returned set }
claim before hints.make(_, set, list) { puzzle_sets.make(list, _) returned set }
claim before hint_sheet.svg(set, _) { puzzle_sets.make returned set }
claim before listing.text(set, _) { puzzle_sets.make returned set }

// The hints are made once, after the puzzles, and the same ones are drawn and printed.
claim before hints.make(_, _, _) { not hints.make called }
claim before hint_sheet.svg(_, row_hints) { hints.make returned row_hints }
claim before listing.text(_, row_hints) { row_hints.is_empty() or hints.make returned row_hints }

// The only way that a file is changed is by `save`, and only `run` calls that.
claim never uses files except [files.read, save]
claim never uses save except [run]

fn read_title(option: cli.AnyText?) -> Title? {
  typed = try option
  titles.parse(typed.text()) catch problem { fail Failure.bad_input("--title {problem.message}") }
}

fn read_list(file: cli.File) -> WordList {
  text = io.read_text(file.path()) catch e { fail Failure.bad_input("{e}") }
  word_list.parse(text) catch e { fail Failure.bad_input("{file.text()}, {e.message()}") }
}

fn chosen_groups(list: WordList, names: [Text]) -> List<Group> {
  if list.groups.is_empty() { fail Failure.bad_input("the list has no groups") }
  for name in names {
    if not list.groups.any(group => group.is_named(name)) {
      known = list.groups.map(group => group.name).join(", ")
      fail Failure.bad_input("there's no group named \"{name}\". The list has {known}")
    }
  }

  list.groups.filter(group => names.is_empty() or names.any(name => group.is_named(name)))
}

fn shortage(set: PuzzleSet) -> Text {
  found = if set.puzzles.is_empty() {
    "no puzzles"
  } else {
    "only {set.puzzles.size.with_noun("puzzle", "puzzles")}"
  }

  places = if set.own_title is none { "a group's name" } else { "a group's name or your title" }
  "found {found}. Each {set.grade.name} one takes {set.grade.word_count} unused words of similar "
    + "length from one group, with at most {puzzles.max_tiles} letters in all and no second answer. "
    + "Words that begin or end alike may need an easier grade. "
    + "A word that's in {places} isn't used, and nor is a row that spells something rude"
}

fn make_set(list: WordList, own_title: Title?, options: Options) -> PuzzleSet {
  set = puzzle_sets.make(list, Request {
    groups: chosen_groups(list, options.group),
    grade: options.grade,
    count: options.count else usual_count,
    seed: options.seed else u32(Random.below(fresh_seeds)),
    own_title,
  })

  if set.puzzles.size < (options.count else 1) { fail Failure.too_few(shortage(set)) }
  set
}

fn check_separate(one: cli.File?, other: cli.File?) {
  claim if succeeds and one is some(first) and other is some(second) {
    io.is_same_file(first.path(), second.path()) returned false
  }

  (some(first), some(second)) = (one, other) else return

  // `is_within` also catches two names for a file that doesn't exist yet.
  is_clash = (io.is_same_file(first.path(), second.path())
      or io.is_within(first.path(), second.path())) catch e {
    fail Failure.bad_input("{e}")
  }

  if is_clash {
    fail Failure.bad_input("\"{first.text()}\" and \"{second.text()}\" have to be separate files")
  }
}

fn check_hint_sheet_is_separate(options: Options) {
  check_separate(options.sheet, options.hint_sheet)
  check_separate(options.key, options.hint_sheet)
}

// /dev/stdout leads to an ordinary file if the output is sent to one. But a save doesn't follow
// such a link, and only adds to the stream.
fn is_stream(path: Path) -> Bool {
  io.stat_no_follow(path)?.kind == :link and Disk.save_target(path) is :same
}

// Whether saving a page here would replace anything but an empty file or an earlier page.
fn would_lose_file(path: Path) -> Bool {
  stat = io.stat(path) else return false
  if stat.kind != :file or stat.size == 0 or is_stream(path) { return false }
  start = io.open(path).read_exact(0, page_start.size) else return true
  start != page_start.bytes
}

fn check_replaceable(page: cli.File?) {
  claim if succeeds and page is some(file) { would_lose_file(file.path()) returned false }

  file = page else return
  would_lose = would_lose_file(file.path()) catch e { fail Failure.bad_input("{e}") }
  if would_lose {
    fail Failure.bad_input("\"{file.text()}\" isn't an SVG page, so it won't be replaced")
  }
}

fn save(file: cli.File, picture: Str) {
  io.save_or_print(file.path(), add => add(picture)) catch e { fail Failure.lost_output("{e}") }
}

fn run(options: Options) {
  // Nothing is saved until it's been found not to be the list.
  claim before save(file, _) {
    any check_separate(one, other) returned _ { one == options.list and other == file }
  }

  // Nor until it's been found that no other file would be lost, such as another list.
  claim before save(file, _) {
    any check_replaceable(page) returned _ { page == file }
  }

  claim before check_replaceable(_) { not save called }

  own_title = read_title(options.title)
  check_separate(options.list, options.sheet)
  check_separate(options.list, options.key)
  check_separate(options.list, options.hint_sheet)
  check_separate(options.sheet, options.key)
  check_hint_sheet_is_separate(options)

  list = read_list(options.list)
  set = make_set(list, own_title, options)
  row_hints = if options.hint is some(kind) { hints.make(kind, set, list) } else { [] }

  check_replaceable(options.sheet)
  check_replaceable(options.key)
  check_replaceable(options.hint_sheet)
  if options.sheet is some(file) { save(file, sheet.svg(set)) }

  // A link to a new file, or a name on a disk that ignores capitals, only clashes once it exists.
  check_separate(options.sheet, options.key)
  if options.key is some(file) { save(file, key.svg(set)) }

  // This is saved last, so that its failure can't leave a new sheet beside an old key.
  check_hint_sheet_is_separate(options)
  if options.hint_sheet is some(file) { save(file, hint_sheet.svg(set, row_hints)) }
  io.write_stdout(listing.text(set, row_hints)) catch e { fail Failure.lost_output("{e}") }
}

fn report_error(exit_code: u8, message: Str) -> u8 {
  io.report(exit_code, "weave: {system.unquoted_line(message)}")
}

fn main() -> u8 {
  options = cli.read<Options>("weave") catch e { return cli.report(e) }
  run(options) catch failure {
    return match failure {
      :too_few(message) => report_error(1, message)
      :bad_input(message) => report_error(2, message)
      :lost_output(message) => report_error(3, message)
    }
  }

  0
}
