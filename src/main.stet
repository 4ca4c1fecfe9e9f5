// The command: reads the list, makes one set of puzzles, and writes it out.
import cli
import io
import ./failures { Failure }
import ./grades { Grade }
import ./hint_sheet
import ./hints { Hint, HintKind }
import ./key
import ./listing
import ./page_files { Page, Target }
import ./puzzle_sets { PuzzleSet, Request }
import ./puzzles
import ./sheet
import ./titles { Title }
import ./word_list { Group, WordList }

const usual_count = 6

// A fresh seed is short enough to copy from a printed page.
const fresh_seeds = 100_000

type Count = Int where 1 <= it <= 8, "must be from 1 to 8, to fit on a page"

// Weaves words from your list into rows of letters, and prints them with their answers.
data Options {
  list: cli.File,          // groups of words, such as "Foods: apple, bread"
  grade: Grade = :medium,  // easy and medium weave two words, and hard and expert three
  group: List<Text>,       // only weave words from this group
  count: Count?,           // how many puzzles, from 1 to 8 (default: up to 6)
  seed: u32?,              // make the same puzzles as an earlier run
  title: cli.AnyText?,     // head the pages with your own title, of up to 60 characters
  hint: HintKind?,         // print a hint for each row
  sheet: cli.File?,        // save the puzzles here, as SVG
  key: cli.File?,          // save their answers here, as SVG
  hint_sheet: cli.File?,   // save the puzzles with their hints here, as SVG
} where hint_sheet is none or hint is not none, "--hint-sheet needs --hint, to choose the kind"

Options is cli.Cli {
  list as "LIST",
  grade as "--grade",
  group as "--group NAME",
  count as "-n --count",
  title as "--title TEXT",
  hint as "--hint KIND"
}

// The pages that were asked for, in the order that they're saved. The hint sheet is last, so that
// its failure can't leave a new sheet beside an old key.
fn Options.targets(self) -> List<Target> {
  [(Page.sheet, @sheet), (Page.key, @key), (Page.hint_sheet, @hint_sheet)].filter_map(
    ((page, file)) => Target { page, file: try file }
  )
}

// A run makes one set, from all of the text that it read, and that set goes to every output.
claim before puzzle_sets.make(_, _) { not puzzle_sets.make called }

claim before word_list.parse(text) {
  last io.read_text(_, _) returned contents and contents == text
}

claim before puzzle_sets.make(list, _) { word_list.parse returned list }
claim before sheet.svg(set) { puzzle_sets.make returned set }
claim before key.svg(set) { puzzle_sets.make returned set }
claim before hints.make(_, set, list) { puzzle_sets.make(list, _) returned set }
claim before hint_sheet.svg(set, _) { puzzle_sets.make returned set }
claim before listing.text(set, _) { puzzle_sets.make returned set }

// The hints are made once, after the puzzles, and the same ones are drawn and printed.
claim before hints.make(_, _, _) { not hints.make called }
claim before hint_sheet.svg(_, row_hints) { hints.make returned row_hints }
claim before listing.text(_, row_hints) { row_hints.is_empty() or hints.make returned row_hints }

// The only way that a file is changed is by `page_files.save`, and only `run` leads to that.
claim never uses files except [files.read, page_files.save]
claim never uses page_files.save except [run]

fn read_title(option: cli.AnyText?) -> Title? {
  typed = try option
  titles.parse(typed.text()) catch problem { fail Failure.bad_input("--title {problem.message}") }
}

fn read_list(file: cli.File) -> WordList {
  text = io.read_text(file.path()) catch e { fail Failure.bad_input("{e}") }
  word_list.parse(text) catch e { fail Failure.bad_input("{file.text()}, {e.message()}") }
}

fn chosen_groups(list: WordList, names: [Text]) -> List<Group> {
  if list.groups.is_empty() { fail Failure.bad_input("the list has no groups") }
  for name in names {
    if not list.groups.any(group => group.is_named(name)) {
      known = list.groups.map(group => group.name).join(", ")
      fail Failure.bad_input("there's no group named \"{name}\". The list has {known}")
    }
  }

  list.groups.filter(group => names.is_empty() or names.any(name => group.is_named(name)))
}

fn shortage(set: PuzzleSet) -> Text {
  found = if set.puzzles.is_empty() {
    "no puzzles"
  } else {
    "only {set.puzzles.size.with_noun("puzzle", "puzzles")}"
  }

  places = if set.own_title is none { "a group's name" } else { "a group's name or your title" }
  "found {found}. Each {set.grade.name} one takes {set.grade.word_count} unused words of similar "
    + "length from one group, with at most {puzzles.max_tiles} letters in all and no second answer. "
    + "Words that begin or end alike may need an easier grade. "
    + "A word that's in {places} isn't used, and nor is a row that spells something rude"
}

fn make_set(list: WordList, own_title: Title?, options: Options) -> PuzzleSet {
  set = puzzle_sets.make(list, Request {
    groups: chosen_groups(list, options.group),
    grade: options.grade,
    count: options.count else usual_count,
    seed: options.seed else u32(Random.below(fresh_seeds)),
    own_title,
  })

  if set.puzzles.size < (options.count else 1) { fail Failure.too_few(shortage(set)) }
  set
}

fn draw(page: Page, set: PuzzleSet, row_hints: [Hint]) -> Text {
  match page {
    :sheet => sheet.svg(set)
    :key => key.svg(set)
    :hint_sheet => hint_sheet.svg(set, row_hints)
  }
}

fn run(options: Options) {
  // Nothing is saved until it's been found not to be the list.
  claim before page_files.save(file, _) { page_files.check_separate(options.list, file) returned _ }

  // Nor until it's been found that no other file would be lost, such as another list.
  claim before page_files.save(file, _) { page_files.check_replaceable(file) returned _ }
  claim before page_files.check_replaceable(_) { not page_files.save called }

  own_title = read_title(options.title)
  targets = options.targets()
  page_files.check_all_separate(options.list, targets)

  list = read_list(options.list)
  set = make_set(list, own_title, options)
  row_hints = if options.hint is some(kind) { hints.make(kind, set, list) } else { [] }

  page_files.save_all(targets, page => draw(page, set, row_hints))
  io.write_stdout(listing.text(set, row_hints)) catch e { fail Failure.lost_output("{e}") }
}

fn main() -> u8 {
  options = cli.read<Options>("weave") catch e { return cli.report(e) }
  run(options) catch failure { return failure.report() }
  0
}
