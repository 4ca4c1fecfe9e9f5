// These tests run the real main on a simulated machine.
import file_details
import shlex
import server/scenarios { CommandResult, run_command }
import ./drawings { read_drawing }
import ./helpers { drawn_letters, themes }
import ./page

pub const short_list = "Animals: tiger, mouse\nFoods: ice cream, custard\n"
pub const christmas = "Christmas: mince pie, holly\n"
pub const garden_birds = "Birds: owl, wren, robin, sparrow, blackbird, magpie\n"
pub const hawaii_trip = "Hawaiʻi trip: Hawaii, ukulele, volcano, surf, hula, mango\n"

pub const every_page = "--sheet sheet.svg --key key.svg --hint starts --hint-sheet hints.svg"

// The machine begins with one file, named "list".
pub fn with_list(text: Str, scene: fn()) {
  scenarios.run(main, autostart: false, files: [("list", text)], scene)
}

pub fn run_titled(title: Str, options: Str) -> CommandResult {
  run_command("list {shlex.join(["--title", title])} {options}")
}

// All that's printed for a page with one puzzle.
pub fn printout(
  seed: Int,
  theme: Str,
  row: Str,
  answer: Str,
  grade: Grade = :medium,
  own_title: Str? = none,
) -> CommandResult {
  count = if grade is :easy | :medium { "Two" } else { "Three" }
  title = own_title else "{count} Words in One Line"
  first_line = "{title} ({grade.name}, seed {seed})"
  CommandResult { stdout: "{first_line}\n\n1. {theme}\n   {row}\n\nAnswers\n1. {answer}\n" }
}

pub fn refusal(exit_code: u8, message: Str) -> CommandResult {
  CommandResult { exit_code, stderr: "weave: {message}\n" }
}

pub fn saved(file: Str) -> Text {
  scenarios.read_file(file) else panic("the page wasn't saved")
}

pub fn rows_in(file: Str) -> List<List<Char>> {
  drawn_letters(saved(file))
    .map(slot => slot.filter(each => each.color == page.ink).map(each => each.letter))
}

// What each slot of a saved page says, apart from its single letters.
pub fn captions_in(file: Str) -> List<Text> {
  read_drawing(saved(file)).slots.map(shapes => {
    shapes.map(shape => shape.text).filter(text => text.char_count() > 1).join(" ")
  })
}

test "prints the rows and then their answers" with scenarios {
  with_list(short_list, () => {
    expect run_command("list --seed 1") == CommandResult {
      stdout: """
        Two Words in One Line (medium, seed 1)

        1. Animals
           T M I O U G E S R E
        2. Foods
           C I U C E S C R T E A R A D M

        Answers
        1. MOUSE + TIGER (hiding score 87)
        2. CUSTARD + ICE CREAM (hiding score 80)

        """,
    }
  })
}

test "the seed that a run prints makes the same puzzles again" with scenarios {
  with_list(short_list, () => {
    first = run_command("list")
    seed = first.stdout.trim_prefix("Two Words in One Line (medium, seed ").cut(')').0
    expect run_command("list --seed {seed}") == first
  })
}

test "only the named groups are woven" with scenarios {
  with_list(short_list, () => {
    printed = run_command("list --group FOODS").stdout
    expect printed.contains("ICE CREAM") and not printed.contains("TIGER")
    expect run_command("list --group foods --group animals -n 2").exit_code == 0
    expect run_command("list --group Birds")
      == refusal(2, "there's no group named \"Birds\". The list has Animals, Foods")
  })
}

test "a group that wasn't named can still supply a second answer" with scenarios {
  with_list("Fish: catfish, salmon\nPets: cat\nFoods: fish", () => {
    outcome = run_command("list --group Fish")
    expect outcome.exit_code == 1 and outcome.stderr.starts_with("weave: found no puzzles.")
  })
}

test "a count that was asked for is met, or nothing is made" with scenarios {
  with_list(short_list, () => {
    expect run_command("list -n 3") == refusal(
      1,
      "found only 2 puzzles. Each medium one takes 2 unused words of similar length from one "
        + "group, with at most 30 letters in all and no second answer. "
        + "Words that begin or end alike may need an easier grade. "
        + "A word that's in a group's name isn't used, and nor is a row that spells something rude",
    )
    expect run_command("list -n 0").exit_code == 2
    expect run_command("list -n 9").exit_code == 2
  })
}

test "a list that can't be used is explained" with scenarios {
  with_list("Drinks: tea\n7up", () => {
    expect run_command("list")
      == refusal(2, "list, line 2: \"7up\" has a character that can't go on a letter tile")
    expect run_command("other") == refusal(2, "\"other\": no such file or folder")
    scenarios.write_file("other", "# Nothing yet\n")
    expect run_command("other") == refusal(2, "the list has no groups")
  })
}

test "saves the sheet, or says why it couldn't" with scenarios {
  with_list(short_list, () => {
    expect run_command("list --seed 1 --sheet sheet.svg") == run_command("list --seed 1")
    expect saved("sheet.svg").contains(">medium, seed 1<")
    expect run_command("list --sheet missing/sheet.svg").exit_code == 3
  })
}

test "the list is never overwritten" with scenarios {
  with_list(short_list, () => {
    expect run_command("list --sheet ./list")
      == refusal(2, "\"list\" and \"./list\" have to be separate files")
    expect run_command("list --key list").exit_code == 2
    expect scenarios.read_file("list") == short_list
  })
}

fn not_a_page(file: Str) -> CommandResult {
  refusal(2, "\"{file}\" isn't an SVG page, so it won't be replaced")
}

test "another list isn't replaced when the sheet's name is forgotten" with scenarios {
  with_list("Winter: frost, sledge\n", () => {
    scenarios.write_file("autumn.txt", "Autumn: acorn, conker\n")
    expect run_command("--sheet autumn.txt list --seed 1") == not_a_page("autumn.txt")
    expect scenarios.read_file("autumn.txt") == "Autumn: acorn, conker\n"
  })
}

table Beginning | text: Str {
  nothing       | ""
  page          | "<svg"
  list          | "Pets: cat, dog\n"
  cut_short     | "<sv"
  capitals      | "<SVG"
  indented      | " <svg"
  declared      | "<?xml version=\"1.0\"?><svg"
}

data OldFile { beginning: Beginning, rest: List<u8> } where rest.size <= 8

fn OldFile.contents(self) -> List<u8> { concat([@beginning.text, @rest]) }

// What's there before a page is saved, and how the command line names it.
data Destination { before: OldFile?, is_linked: Bool, is_named_svg: Bool }

test "only an empty file or a page is replaced, and any other stops the whole run" (
  destinations: [Destination; 3],
) with scenarios {
  with_list("Pets: cat, dog\n", () => {
    var command = "list --hint starts", files = List<Text>(), refused = List<Text>()
    for at, option in ["sheet", "key", "hint-sheet"] {
      destination = destinations[at]
      file = option + if destination.is_named_svg { ".svg" } else { ".txt" }
      name = if destination.is_linked { "to-{file}" } else { file }
      if destination.is_linked {
        file_details.make_symlink_below(io.Folder.open_to_edit("."), name, file)
      }

      if destination.before?.contents() is some(contents) {
        scenarios.write_file(file, contents)
        if not contents.is_empty() and not contents.starts_with("<svg") { refused.push(name) }
      }

      command.add(" --{option} {name}")
      files.push(file)
    }

    outcome = run_command(command)
    if refused.first() is some(name) {
      expect outcome == not_a_page(name)
      expect files.map(file => scenarios.read_file_bytes(file))
        == destinations.map(destination => destination.before?.contents())
    } else {
      expect outcome.exit_code == 0 and files.all(file => saved(file).contains("1. Pets"))
    }
  })
}

test "the key has the same rows as its sheet, even with no seed" with scenarios {
  with_list(short_list, () => {
    expect run_command("list --sheet sheet.svg --key key.svg").exit_code == 0
    expect rows_in("sheet.svg").size == 2 and rows_in("key.svg") == rows_in("sheet.svg")
  })
}

test "the printout, the sheet and the key agree, and only the sheet has no answers" with scenarios {
  grade = each(Grade.all)
  with_list(themes, () => {
    printed =
      run_command("list --grade {grade.name} --sheet sheet.svg --key key.svg").stdout.lines()
    expect printed.size == 22 and printed[0].contains("({grade.name}, seed ")
    headings = List.filled_by(6, at => "{printed[2 + 2 * at]}")
    rows = List.filled_by(6, at => printed[3 + 2 * at].replace(" ", "").char_list())
    answers = printed[16..].map(line => "{line[3..].cut_text(" (hiding").0}")

    expect rows_in("sheet.svg") == rows and rows_in("key.svg") == rows
    expect captions_in("sheet.svg") == headings
    expect captions_in("key.svg") == List.filled_by(6, at => "{headings[at]}: {answers[at]}")

    label = printed[0].cut('(').1?.trim_suffix(")") else panic("there's no label")
    expect ["sheet.svg", "key.svg"].all(file => saved(file).contains(">{label}<"))
  })
}

test "a run that's refused leaves earlier pages as they were" with scenarios {
  with_list(short_list, () => {
    scenarios.write_file("old.svg", "earlier")
    (options, exit_code) = each(("-n 3", 1), ("--group Birds", 2), ("--key list", 2))
    expect run_command("list --sheet old.svg {options}").exit_code == exit_code
    expect scenarios.read_file("old.svg") == "earlier"
  })
}

test "the key doesn't overwrite the sheet" with scenarios {
  with_list(short_list, () => {
    expect run_command("list --sheet a.svg --key ./a.svg")
      == refusal(2, "\"a.svg\" and \"./a.svg\" have to be separate files")
    expect scenarios.read_file("a.svg") is none
  })
}

test "a weave that spells something rude gives way to a clean one" with scenarios {
  (theme, entries, seed, row, answer) = each(
    ("Drinks", "whisky, stout", 6, "W S H T O I U S K T Y", "STOUT + WHISKY (hiding score 88)"),
    ("Foods", "bread, toast", 1, "B T R O A E S A D T", "TOAST + BREAD (hiding score 87)"),
    ("Short", "at, sit", 1, "S A I T T", "SIT + AT (hiding score 66)"),
    ("Short", "ás, ré", 1, "R Á É S", "RÉ + ÁS (hiding score 100)"),
    ("Short", "ass, red", 1, "R A E S S D", "RED + ASS (hiding score 87)"),
  )
  with_list("{theme}: {entries}\n", () => {
    expect run_command("list --seed {seed}") == printout(seed, theme, row, answer)
  })
}

test "words with few weaves get their best row" with scenarios {
  (theme, entries, seed, row, answer) = each(
    (
      "States",
      "Illinois, Oklahoma, Pennsylvania",
      2,
      "P I E O N L N L S I Y N L K V O A L N A I H I O A M S A",
      "ILLINOIS + PENNSYLVANIA + OKLAHOMA (hiding score 70)",
    ),
    (
      "Flowers",
      "jasmine, lavender, sweet pea",
      9,
      "S L W A E J E V A T E P N S E D M E I A N R E",
      "JASMINE + LAVENDER + SWEET PEA (hiding score 90)",
    ),
  )
  with_list("{theme}: {entries}\n", () => {
    expect run_command("list --grade expert --seed {seed}")
      == printout(seed, theme, row, answer, :expert)
  })
}

test "a seed whose samples gave the best row at a later try keeps its answer" with scenarios {
  with_list("Foods: cranberry, custard, potato\n", () => {
    expect run_command("list --grade expert --seed 2588") == printout(
      2588,
      "Foods",
      "C C P R U A S N T B A O R T E A D R T R O Y",
      "POTATO + CUSTARD + CRANBERRY (hiding score 76)",
      :expert,
    )
  })
}

test "an innocent list doesn't spell a sexual word" with scenarios {
  with_list("Countries: Greece, Japan\n", () => {
    expect run_command("list --grade medium --seed 1")
      == printout(1, "Countries", "G J R E A E P A C N E", "JAPAN + GREECE (hiding score 88)")

    scenarios.write_file("pets", "Pets: puppies, kittens\n")
    printed = run_command("pets --seed 1").stdout
    expect not printed.contains("P E N I S") and printed.contains("(hiding score 79)")
  })
}

test "words whose only fair weave is rude give no puzzle" with scenarios {
  with_list("Short: as, re\nOther: ra, es\n", () => {
    outcome = run_command("list --group Short --seed 1")
    expect outcome.exit_code == 1 and outcome.stdout == ""
    expect outcome.stderr.starts_with("weave: found no puzzles.")
  })
}

test "a rude word in the list is an answer like any other, under its own heading" with scenarios {
  with_list("Birds of Scunthorpe: tit, wren", () => {
    expect run_command("list --sheet sheet.svg --key key.svg").stdout.contains("TIT")
    expect captions_in("sheet.svg") == ["1. Birds of Scunthorpe"]
    expect captions_in("key.svg")[0].contains("TIT")
  })
}

test "a rude word in the list counts as a second answer" with scenarios {
  (others, exit_code) = each(("mouse", 0), ("mouse, tit", 1))
  with_list("Birds: titmouse, sparrow\nOthers: {others}", () => {
    expect run_command("list --group Birds").exit_code == exit_code
  })
}

test "a word processor's apostrophes and hyphens get no tile, and stay in the answer"
    with scenarios {
  (theme, entries, row, answer) = each(
    ("Slang", "‘em, hi\u{2011}fi", "H E I F M I", "HI\u{2011}FI + ‘EM (hiding score 87)"),
    ("Ward", "ma’am, x\u{2013}ray", "M X A A R A M Y", "X\u{2013}RAY + MA’AM (hiding score 75)"),
  )
  with_list("{theme}: {entries}\n", () => {
    expect run_command("list --seed 1") == printout(1, theme, row, answer)
  })
}

test "bullets aren't part of a heading, an answer or a hint" with scenarios {
  with_list("• Toys:\n- yo-yo\n  * marbles\nT. rex\n•\tkite\n– hoop\n-\trattle\n", () => {
    expect run_command("list --seed 1 --hint starts") == CommandResult {
      stdout: """
        Two Words in One Line (medium, seed 1)

        1. Toys
           H Y O O O Y P O
        2. Toys
           K T I R E T X E
        3. Toys
           M R A R A B L T E T L S E

        Hints
        1. H___ + Y_-__
        2. T. ___ + K___
        3. R_____ + M______

        Answers
        1. HOOP + YO-YO (hiding score 25)
        2. T. REX + KITE (hiding score 91)
        3. RATTLE + MARBLES (hiding score 72)

        """,
    }

    scenarios.write_file("foods", "Foods:\n- apple\n- bread\n")
    expect run_command("foods --seed 1 --key key.svg").exit_code == 0
    expect captions_in("key.svg") == ["1. Foods: BREAD + APPLE"]
  })
}

test "the key keeps the marks that were typed" with scenarios {
  with_list("Music: rock ‘n’ roll, swing\n", () => {
    expect run_command("list --key key.svg").exit_code == 0
    expect captions_in("key.svg")[0].contains("ROCK ‘N’ ROLL")
  })
}

test "a group is found with any apostrophe, and its heading keeps the first" with scenarios {
  with_list("Children’s games: conkers\nChildren's games: marbles\n", () => {
    expect run_command(`list --group "Children's games" --seed 1`) == printout(
      1,
      "Children’s games",
      "C M O N A K R B E L R S E S",
      "MARBLES + CONKERS (hiding score 83)",
    )
  })
}

test "the hint sheet can't be the list, the sheet or the key" with scenarios {
  other = each("list", "sheet.svg", "key.svg")
  with_list(short_list, () => {
    expect run_command("list --hint starts --sheet sheet.svg --key key.svg --hint-sheet ./{other}")
      == refusal(2, "\"{other}\" and \"./{other}\" have to be separate files")
    expect run_command("list --hint starts --hint-sheet ./list")
      == refusal(2, "\"list\" and \"./list\" have to be separate files")
    expect scenarios.read_file("list") == short_list
    expect scenarios.read_file("sheet.svg") is none and scenarios.read_file("key.svg") is none
  })
}

test "a hint sheet that can't be written leaves a sheet and a key that match" with scenarios {
  with_list(short_list, () => {
    pages = "--sheet sheet.svg --key key.svg --hint-sheet missing/hints.svg"
    expect run_command("list --hint lengths {pages}").exit_code == 3
    expect rows_in("sheet.svg").size == 2 and rows_in("key.svg") == rows_in("sheet.svg")
  })
}

test "a list from a spreadsheet can have comments, and name a group twice" with scenarios {
  list = "\u{feff}# Week one\r\nRoom #2: table\tchair # and a rug\r\nGarden: spade, hose\r\n"
    + "Pets: rabbit, budgie\r\nROOM #2:\r\n  lamp, sofa, Table\r\n"
  with_list(list, () => {
    options = `--group "room #2" --group Garden --grade easy --seed 4`
    expect run_command("list {options}") == CommandResult {
      stdout: """
        Two Words in One Line (easy, seed 4)

        1. Garden
           S P H O A S D E E
        2. Room #2
           C H A S O I F R A
        3. Room #2
           T L A M A B L P E

        Answers
        1. HOSE + SPADE (hiding score 50)
        2. CHAIR + SOFA (hiding score 50)
        3. LAMP + TABLE (hiding score 50)

        """,
    }
  })
}

test "of two mistakes, the one that's checked first is reported" with scenarios {
  (options, exit_code, message) = each(
    ("list --title '' --sheet list", 2, "--title can't be empty"),
    ("list --sheet a --key ./a --hint-sheet ./list", 2, `"list" and "./list" have to be`),
    ("list --sheet a --key ./a --hint-sheet ././a", 2, `"a" and "./a" have to be`),
    ("drinks --key a --hint-sheet ./a", 2, `"a" and "./a" have to be`),
    ("drinks --group Birds", 2, "drinks, line 3:"),
    ("list --count 3 --seed 1 --sheet autumn.txt", 1, "found only 2 puzzles"),
    ("list --sheet missing/a --hint-sheet autumn.txt", 2, `"autumn.txt" isn't an SVG page`),
  )
  with_list(short_list, () => {
    scenarios.write_file("drinks", "Drinks: tea, milk\n\n7up\n")
    scenarios.write_file("autumn.txt", "Autumn: acorn, conker\n")
    outcome = run_command("{options} --hint starts")
    expect outcome.exit_code == exit_code and outcome.stdout == ""
    expect outcome.stderr.starts_with("weave: {message}")
    expect saved("autumn.txt") == "Autumn: acorn, conker\n"
  })
}

test "a key that can't be written leaves the sheet saved, and no hint sheet" with scenarios {
  with_list(garden_birds, () => {
    pages = "--sheet sheet.svg --key missing/key.svg --hint-sheet hints.svg"
    outcome = run_command("list --seed 1 --hint starts {pages}")
    expect outcome.exit_code == 3 and outcome.stdout == ""
    expect outcome.stderr.contains("missing/key.svg")
    expect saved("sheet.svg").contains(">medium, seed 1<")
    expect scenarios.read_file("hints.svg") is none
  })
}
