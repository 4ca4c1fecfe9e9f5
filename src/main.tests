// These tests run the real main on a simulated machine. So do those of each feature, which are in
// the main_*.tests files, and share the lists and helpers here.
import shlex
import server/scenarios { CommandResult, run_command }
import ./drawings { read_drawing }
import ./helpers { drawn_letters, themes }
import ./page

pub const short_list = "Animals: tiger, mouse\nFoods: ice cream, custard\n"
pub const christmas = "Christmas: mince pie, holly\n"
pub const garden_birds = "Birds: owl, wren, robin, sparrow, blackbird, magpie\n"
pub const hawaii_trip = "Hawaiʻi trip: Hawaii, ukulele, volcano, surf, hula, mango\n"

pub const every_page = "--sheet sheet.svg --key key.svg --hint starts --hint-sheet hints.svg"

// The machine begins with one file, named "list".
pub fn with_list(text: Str, scene: fn()) {
  scenarios.run(main, autostart: false, files: [("list", text)], scene)
}

pub fn run_titled(title: Str, options: Str) -> CommandResult {
  run_command("list {shlex.join(["--title", title])} {options}")
}

// All that's printed for a page with one puzzle.
pub fn printout(
  seed: Int,
  theme: Str,
  row: Str,
  answer: Str,
  grade: Grade = :medium,
  own_title: Str? = none,
) -> CommandResult {
  count = if grade is :easy | :medium { "Two" } else { "Three" }
  title = own_title else "{count} Words in One Line"
  first_line = "{title} ({grade.name}, seed {seed})"
  CommandResult { stdout: "{first_line}\n\n1. {theme}\n   {row}\n\nAnswers\n1. {answer}\n" }
}

pub fn refusal(exit_code: u8, message: Str) -> CommandResult {
  CommandResult { exit_code, stderr: "weave: {message}\n" }
}

pub fn saved(file: Str) -> Text {
  scenarios.read_file(file) else panic("the page wasn't saved")
}

pub fn rows_in(file: Str) -> List<List<Char>> {
  drawn_letters(saved(file))
    .map(slot => slot.filter(each => each.color == page.ink).map(each => each.letter))
}

// What each slot of a saved page says, apart from its single letters.
pub fn captions_in(file: Str) -> List<Text> {
  read_drawing(saved(file)).slots.map(shapes => {
    shapes.map(shape => shape.text).filter(text => text.char_count() > 1).join(" ")
  })
}

// This is the first example in README.md.
test "prints the rows and then their answers" with scenarios {
  with_list(short_list, () => {
    expect run_command("list --seed 1") == CommandResult {
      stdout: """
        Two Words in One Line (medium, seed 1)

        1. Animals
           T M I O U G E S R E
        2. Foods
           C I U C E S C R T E A R A D M

        Answers
        1. MOUSE + TIGER (hiding score 87)
        2. CUSTARD + ICE CREAM (hiding score 80)

        """,
    }
  })
}

test "the seed that a run prints makes the same puzzles again" with scenarios {
  with_list(short_list, () => {
    first = run_command("list")
    seed = first.stdout.trim_prefix("Two Words in One Line (medium, seed ").cut(')').0
    expect run_command("list --seed {seed}") == first
  })
}

test "a count that was asked for is met, or nothing is made" with scenarios {
  with_list(short_list, () => {
    expect run_command("list -n 3") == refusal(
      1,
      "found only 2 puzzles. Each medium one takes 2 unused words of similar length from one "
        + "group, with at most 30 letters in all and no second answer. "
        + "Words that begin or end alike may need an easier grade. "
        + "A word that's in a group's name isn't used, and nor is a row that spells something rude",
    )
    expect run_command("list -n 0").exit_code == 2
    expect run_command("list -n 9").exit_code == 2
  })
}

test "the key has the same rows as its sheet, even with no seed" with scenarios {
  with_list(short_list, () => {
    expect run_command("list --sheet sheet.svg --key key.svg").exit_code == 0
    expect rows_in("sheet.svg").size == 2 and rows_in("key.svg") == rows_in("sheet.svg")
  })
}

test "the printout, the sheet and the key agree, and only the sheet has no answers" with scenarios {
  grade = each(Grade.all)
  with_list(themes, () => {
    printed =
      run_command("list --grade {grade.name} --sheet sheet.svg --key key.svg").stdout.lines()
    expect printed.size == 22 and printed[0].contains("({grade.name}, seed ")
    headings = List.filled_by(6, at => "{printed[2 + 2 * at]}")
    rows = List.filled_by(6, at => printed[3 + 2 * at].replace(" ", "").char_list())
    answers = printed[16..].map(line => "{line[3..].cut_text(" (hiding").0}")

    expect rows_in("sheet.svg") == rows and rows_in("key.svg") == rows
    expect captions_in("sheet.svg") == headings
    expect captions_in("key.svg") == List.filled_by(6, at => "{headings[at]}: {answers[at]}")

    label = printed[0].cut('(').1?.trim_suffix(")") else panic("there's no label")
    expect ["sheet.svg", "key.svg"].all(file => saved(file).contains(">{label}<"))
  })
}

test "of two mistakes, the one that's checked first is reported" with scenarios {
  (options, exit_code, message) = each(
    ("list --title '' --sheet list", 2, "--title can't be empty"),
    ("list --sheet a --key ./a --hint-sheet ./list", 2, `"list" and "./list" have to be`),
    ("list --sheet a --key ./a --hint-sheet ././a", 2, `"a" and "./a" have to be`),
    ("drinks --key a --hint-sheet ./a", 2, `"a" and "./a" have to be`),
    ("drinks --group Birds", 2, "drinks, line 3:"),
    ("list --count 3 --seed 1 --sheet autumn.txt", 1, "found only 2 puzzles"),
    ("list --sheet missing/a --hint-sheet autumn.txt", 2, `"autumn.txt" isn't an SVG page`),
  )
  with_list(short_list, () => {
    scenarios.write_file("drinks", "Drinks: tea, milk\n\n7up\n")
    scenarios.write_file("autumn.txt", "Autumn: acorn, conker\n")
    outcome = run_command("{options} --hint starts")
    expect outcome.exit_code == exit_code and outcome.stdout == ""
    expect outcome.stderr.starts_with("weave: {message}")
    expect saved("autumn.txt") == "Autumn: acorn, conker\n"
  })
}
