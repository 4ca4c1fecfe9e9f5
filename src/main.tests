// These tests run the real main on a simulated machine.
import file_details
import shlex
import server/scenarios { CommandResult, run_command }
import ./drawings { read_drawing }
import ./helpers { drawn_letters, themes }
import ./page

const short_list = "Animals: tiger, mouse\nFoods: ice cream, custard\n"
const christmas = "Christmas: mince pie, holly\n"
const garden_birds = "Birds: owl, wren, robin, sparrow, blackbird, magpie\n"
const hawaii_trip = "Hawaiʻi trip: Hawaii, ukulele, volcano, surf, hula, mango\n"

const every_page = "--sheet sheet.svg --key key.svg --hint starts --hint-sheet hints.svg"

// The machine begins with one file, named "list".
fn with_list(text: Str, scene: fn()) {
  scenarios.run(main, autostart: false, files: [("list", text)], scene)
}

fn run_titled(title: Str, options: Str) -> CommandResult {
  run_command("list {shlex.join(["--title", title])} {options}")
}

// All that's printed for a page with one puzzle.
fn printout(
  seed: Int,
  theme: Str,
  row: Str,
  answer: Str,
  grade: Grade = :medium,
  own_title: Str? = none,
) -> CommandResult {
  count = if grade is :easy | :medium { "Two" } else { "Three" }
  title = own_title else "{count} Words in One Line"
  first_line = "{title} ({grade.name}, seed {seed})"
  CommandResult { stdout: "{first_line}\n\n1. {theme}\n   {row}\n\nAnswers\n1. {answer}\n" }
}

fn refusal(exit_code: u8, message: Str) -> CommandResult {
  CommandResult { exit_code, stderr: "weave: {message}\n" }
}

fn saved(file: Str) -> Text {
  scenarios.read_file(file) else panic("the page wasn't saved")
}

fn rows_in(file: Str) -> List<List<Char>> {
  drawn_letters(saved(file))
    .map(slot => slot.filter(each => each.color == page.ink).map(each => each.letter))
}

// What each slot of a saved page says, apart from its single letters.
fn captions_in(file: Str) -> List<Text> {
  read_drawing(saved(file)).slots.map(shapes => {
    shapes.map(shape => shape.text).filter(text => text.char_count() > 1).join(" ")
  })
}

test "prints the rows and then their answers" with scenarios {
  with_list(short_list, () => {
    expect run_command("list --seed 1") == CommandResult {
      stdout: """
        Two Words in One Line (medium, seed 1)

        1. Animals
           T M I O U G E S R E
        2. Foods
           C I U C E S C R T E A R A D M

        Answers
        1. MOUSE + TIGER (hiding score 87)
        2. CUSTARD + ICE CREAM (hiding score 80)

        """,
    }
  })
}

test "the seed that a run prints makes the same puzzles again" with scenarios {
  with_list(short_list, () => {
    first = run_command("list")
    seed = first.stdout.trim_prefix("Two Words in One Line (medium, seed ").cut(')').0
    expect run_command("list --seed {seed}") == first
  })
}

test "only the named groups are woven" with scenarios {
  with_list(short_list, () => {
    printed = run_command("list --group FOODS").stdout
    expect printed.contains("ICE CREAM") and not printed.contains("TIGER")
    expect run_command("list --group foods --group animals -n 2").exit_code == 0
    expect run_command("list --group Birds")
      == refusal(2, "there's no group named \"Birds\". The list has Animals, Foods")
  })
}

test "a group that wasn't named can still supply a second answer" with scenarios {
  with_list("Fish: catfish, salmon\nPets: cat\nFoods: fish", () => {
    outcome = run_command("list --group Fish")
    expect outcome.exit_code == 1 and outcome.stderr.starts_with("weave: found no puzzles.")
  })
}

test "a word that's in a heading isn't woven, but still counts as a second answer" with scenarios {
  with_list("Afternoon tea: tea, scone\nKitchen: teapot, kettle\nGarden: pot", () => {
    expect run_command("list").exit_code == 1  // SCONE has no partner, and TEAPOT is TEA + POT.
  })
}

test "a group that isn't woven has no heading to give a word away" with scenarios {
  with_list("Afternoon tea: scone\nDrinks: tea, milk", () => {
    expect run_command("list --group Drinks").stdout.contains("TEA")
  })
}

test "a count that was asked for is met, or nothing is made" with scenarios {
  with_list(short_list, () => {
    expect run_command("list -n 3") == refusal(
      1,
      "found only 2 puzzles. Each medium one takes 2 unused words of similar length from one "
        + "group, with at most 30 letters in all and no second answer. "
        + "Words that begin or end alike may need an easier grade. "
        + "A word that's in a group's name isn't used, and nor is a row that spells something rude",
    )
    expect run_command("list -n 0").exit_code == 2
    expect run_command("list -n 9").exit_code == 2
  })
}

test "a list that can't be used is explained" with scenarios {
  with_list("Drinks: tea\n7up", () => {
    expect run_command("list")
      == refusal(2, "list, line 2: \"7up\" has a character that can't go on a letter tile")
    expect run_command("other") == refusal(2, "\"other\": no such file or folder")
    scenarios.write_file("other", "# Nothing yet\n")
    expect run_command("other") == refusal(2, "the list has no groups")
  })
}

test "saves the sheet, or says why it couldn't" with scenarios {
  with_list(short_list, () => {
    expect run_command("list --seed 1 --sheet sheet.svg") == run_command("list --seed 1")
    expect saved("sheet.svg").contains(">medium, seed 1<")
    expect run_command("list --sheet missing/sheet.svg").exit_code == 3
  })
}

test "the list is never overwritten" with scenarios {
  with_list(short_list, () => {
    expect run_command("list --sheet ./list")
      == refusal(2, "\"list\" and \"./list\" have to be separate files")
    expect run_command("list --key list").exit_code == 2
    expect scenarios.read_file("list") == short_list
  })
}

fn not_a_page(file: Str) -> CommandResult {
  refusal(2, "\"{file}\" isn't an SVG page, so it won't be replaced")
}

test "another list isn't replaced when the sheet's name is forgotten" with scenarios {
  with_list("Winter: frost, sledge\n", () => {
    scenarios.write_file("autumn.txt", "Autumn: acorn, conker\n")
    expect run_command("--sheet autumn.txt list --seed 1") == not_a_page("autumn.txt")
    expect scenarios.read_file("autumn.txt") == "Autumn: acorn, conker\n"
  })
}

table Beginning | text: Str {
  nothing       | ""
  page          | "<svg"
  list          | "Pets: cat, dog\n"
  cut_short     | "<sv"
  capitals      | "<SVG"
  indented      | " <svg"
  declared      | "<?xml version=\"1.0\"?><svg"
}

data OldFile { beginning: Beginning, rest: List<u8> } where rest.size <= 8

fn OldFile.contents(self) -> List<u8> { concat([@beginning.text, @rest]) }

// What's there before a page is saved, and how the command line names it.
data Destination { before: OldFile?, is_linked: Bool, is_named_svg: Bool }

test "only an empty file or a page is replaced, and any other stops the whole run" (
  destinations: [Destination; 3],
) with scenarios {
  with_list("Pets: cat, dog\n", () => {
    var command = "list --hint starts", files = List<Text>(), refused = List<Text>()
    for at, option in ["sheet", "key", "hint-sheet"] {
      destination = destinations[at]
      file = option + if destination.is_named_svg { ".svg" } else { ".txt" }
      name = if destination.is_linked { "to-{file}" } else { file }
      if destination.is_linked {
        file_details.make_symlink_below(io.Folder.open_to_edit("."), name, file)
      }

      if destination.before?.contents() is some(contents) {
        scenarios.write_file(file, contents)
        if not contents.is_empty() and not contents.starts_with("<svg") { refused.push(name) }
      }

      command.add(" --{option} {name}")
      files.push(file)
    }

    outcome = run_command(command)
    if refused.first() is some(name) {
      expect outcome == not_a_page(name)
      expect files.map(file => scenarios.read_file_bytes(file))
        == destinations.map(destination => destination.before?.contents())
    } else {
      expect outcome.exit_code == 0 and files.all(file => saved(file).contains("1. Pets"))
    }
  })
}

test "the key has the same rows as its sheet, even with no seed" with scenarios {
  with_list(short_list, () => {
    expect run_command("list --sheet sheet.svg --key key.svg").exit_code == 0
    expect rows_in("sheet.svg").size == 2 and rows_in("key.svg") == rows_in("sheet.svg")
  })
}

test "the printout, the sheet and the key agree, and only the sheet has no answers" with scenarios {
  grade = each(Grade.all)
  with_list(themes, () => {
    printed =
      run_command("list --grade {grade.name} --sheet sheet.svg --key key.svg").stdout.lines()
    expect printed.size == 22 and printed[0].contains("({grade.name}, seed ")
    headings = List.filled_by(6, at => "{printed[2 + 2 * at]}")
    rows = List.filled_by(6, at => printed[3 + 2 * at].replace(" ", "").char_list())
    answers = printed[16..].map(line => "{line[3..].cut_text(" (hiding").0}")

    expect rows_in("sheet.svg") == rows and rows_in("key.svg") == rows
    expect captions_in("sheet.svg") == headings
    expect captions_in("key.svg") == List.filled_by(6, at => "{headings[at]}: {answers[at]}")

    label = printed[0].cut('(').1?.trim_suffix(")") else panic("there's no label")
    expect ["sheet.svg", "key.svg"].all(file => saved(file).contains(">{label}<"))
  })
}

test "a run that's refused leaves earlier pages as they were" with scenarios {
  with_list(short_list, () => {
    scenarios.write_file("old.svg", "earlier")
    (options, exit_code) = each(("-n 3", 1), ("--group Birds", 2), ("--key list", 2))
    expect run_command("list --sheet old.svg {options}").exit_code == exit_code
    expect scenarios.read_file("old.svg") == "earlier"
  })
}

test "the key doesn't overwrite the sheet" with scenarios {
  with_list(short_list, () => {
    expect run_command("list --sheet a.svg --key ./a.svg")
      == refusal(2, "\"a.svg\" and \"./a.svg\" have to be separate files")
    expect scenarios.read_file("a.svg") is none
  })
}

test "a weave that spells something rude gives way to a clean one" with scenarios {
  (theme, entries, seed, row, answer) = each(
    ("Drinks", "whisky, stout", 6, "W S H T O I U S K T Y", "STOUT + WHISKY (hiding score 88)"),
    ("Foods", "bread, toast", 1, "B T R O A E S A D T", "TOAST + BREAD (hiding score 87)"),
    ("Short", "at, sit", 1, "S A I T T", "SIT + AT (hiding score 66)"),
    ("Short", "ás, ré", 1, "R Á É S", "RÉ + ÁS (hiding score 100)"),
    ("Short", "ass, red", 1, "R A E S S D", "RED + ASS (hiding score 87)"),
  )
  with_list("{theme}: {entries}\n", () => {
    expect run_command("list --seed {seed}") == printout(seed, theme, row, answer)
  })
}

test "words with few weaves get their best row" with scenarios {
  (theme, entries, seed, row, answer) = each(
    (
      "States",
      "Illinois, Oklahoma, Pennsylvania",
      2,
      "P I E O N L N L S I Y N L K V O A L N A I H I O A M S A",
      "ILLINOIS + PENNSYLVANIA + OKLAHOMA (hiding score 70)",
    ),
    (
      "Flowers",
      "jasmine, lavender, sweet pea",
      9,
      "S L W A E J E V A T E P N S E D M E I A N R E",
      "JASMINE + LAVENDER + SWEET PEA (hiding score 90)",
    ),
  )
  with_list("{theme}: {entries}\n", () => {
    expect run_command("list --grade expert --seed {seed}")
      == printout(seed, theme, row, answer, :expert)
  })
}

test "a seed whose samples gave the best row at a later try keeps its answer" with scenarios {
  with_list("Foods: cranberry, custard, potato\n", () => {
    expect run_command("list --grade expert --seed 2588") == printout(
      2588,
      "Foods",
      "C C P R U A S N T B A O R T E A D R T R O Y",
      "POTATO + CUSTARD + CRANBERRY (hiding score 76)",
      :expert,
    )
  })
}

test "an innocent list doesn't spell a sexual word" with scenarios {
  with_list("Countries: Greece, Japan\n", () => {
    expect run_command("list --grade medium --seed 1")
      == printout(1, "Countries", "G J R E A E P A C N E", "JAPAN + GREECE (hiding score 88)")

    scenarios.write_file("pets", "Pets: puppies, kittens\n")
    printed = run_command("pets --seed 1").stdout
    expect not printed.contains("P E N I S") and printed.contains("(hiding score 79)")
  })
}

test "words whose only fair weave is rude give no puzzle" with scenarios {
  with_list("Short: as, re\nOther: ra, es\n", () => {
    outcome = run_command("list --group Short --seed 1")
    expect outcome.exit_code == 1 and outcome.stdout == ""
    expect outcome.stderr.starts_with("weave: found no puzzles.")
  })
}

test "a rude word in the list is an answer like any other, under its own heading" with scenarios {
  with_list("Birds of Scunthorpe: tit, wren", () => {
    expect run_command("list --sheet sheet.svg --key key.svg").stdout.contains("TIT")
    expect captions_in("sheet.svg") == ["1. Birds of Scunthorpe"]
    expect captions_in("key.svg")[0].contains("TIT")
  })
}

test "a rude word in the list counts as a second answer" with scenarios {
  (others, exit_code) = each(("mouse", 0), ("mouse, tit", 1))
  with_list("Birds: titmouse, sparrow\nOthers: {others}", () => {
    expect run_command("list --group Birds").exit_code == exit_code
  })
}

test "a word processor's apostrophes and hyphens get no tile, and stay in the answer"
    with scenarios {
  (theme, entries, row, answer) = each(
    ("Slang", "‘em, hi\u{2011}fi", "H E I F M I", "HI\u{2011}FI + ‘EM (hiding score 87)"),
    ("Ward", "ma’am, x\u{2013}ray", "M X A A R A M Y", "X\u{2013}RAY + MA’AM (hiding score 75)"),
  )
  with_list("{theme}: {entries}\n", () => {
    expect run_command("list --seed 1") == printout(1, theme, row, answer)
  })
}

test "bullets aren't part of a heading, an answer or a hint" with scenarios {
  with_list("• Toys:\n- yo-yo\n  * marbles\nT. rex\n•\tkite\n– hoop\n-\trattle\n", () => {
    expect run_command("list --seed 1 --hint starts") == CommandResult {
      stdout: """
        Two Words in One Line (medium, seed 1)

        1. Toys
           H Y O O O Y P O
        2. Toys
           K T I R E T X E
        3. Toys
           M R A R A B L T E T L S E

        Hints
        1. H___ + Y_-__
        2. T. ___ + K___
        3. R_____ + M______

        Answers
        1. HOOP + YO-YO (hiding score 25)
        2. T. REX + KITE (hiding score 91)
        3. RATTLE + MARBLES (hiding score 72)

        """,
    }

    scenarios.write_file("foods", "Foods:\n- apple\n- bread\n")
    expect run_command("foods --seed 1 --key key.svg").exit_code == 0
    expect captions_in("key.svg") == ["1. Foods: BREAD + APPLE"]
  })
}

test "the key keeps the marks that were typed" with scenarios {
  with_list("Music: rock ‘n’ roll, swing\n", () => {
    expect run_command("list --key key.svg").exit_code == 0
    expect captions_in("key.svg")[0].contains("ROCK ‘N’ ROLL")
  })
}

test "a group is found with any apostrophe, and its heading keeps the first" with scenarios {
  with_list("Children’s games: conkers\nChildren's games: marbles\n", () => {
    expect run_command(`list --group "Children's games" --seed 1`) == printout(
      1,
      "Children’s games",
      "C M O N A K R B E L R S E S",
      "MARBLES + CONKERS (hiding score 83)",
    )
  })
}

test "the lengths are printed between the rows and the answers" with scenarios {
  with_list(christmas, () => {
    pages = each("", " --sheet sheet.svg --hint-sheet hints.svg --key key.svg")
    expect run_command("list --seed 1 --hint lengths{pages}") == CommandResult {
      stdout: """
        Two Words in One Line (medium, seed 1)

        1. Christmas
           M H I N O C L E P L I Y E

        Hints
        1. _____ + _____ ___

        Answers
        1. HOLLY + MINCE PIE (hiding score 81)

        """,
    }
  })
}

test "the starts show each entry's first letter, even after a mark" with scenarios {
  with_list("Music: ’cello, hi-fi, étude\n", () => {
    expect run_command("list --grade hard --seed 2 --hint starts") == CommandResult {
      stdout: """
        Three Words in One Line (hard, seed 2)

        1. Music
           É H T C U I E F L L I D E O

        Hints
        1. ’C____ + É____ + H_-__

        Answers
        1. ’CELLO + ÉTUDE + HI-FI (hiding score 81)

        """,
    }
  })
}

test "hints change nothing else that's printed, and nor the sheet or the key" with scenarios {
  (kind, grade) = (each(HintKind.all), each(Grade.medium, :hard))
  with_list(themes, () => {
    command = "list --grade {grade.name} --seed 3 -n 3"
    plain = run_command("{command} --sheet sheet.svg --key key.svg").stdout
    pages = "--sheet sheet2.svg --key key2.svg --hint-sheet hints.svg"
    hinted = run_command("{command} --hint {kind.name} {pages}").stdout
    [title, rows, hint_lines, answers] =
      hinted.split_text("\n\n") else panic("a section is missing")
    expect plain == [title, rows, answers].join("\n\n") and hint_lines.lines().size == 4
    expect rows_in("sheet.svg").size == 3 and rows_in("key.svg").size == 3
    expect scenarios.read_file("sheet2.svg") == scenarios.read_file("sheet.svg")
    expect scenarios.read_file("key2.svg") == scenarios.read_file("key.svg")
  })
}

test "an unknown kind of hint is refused, and so is a hint sheet with no kind" with scenarios {
  options =
    each("--hint riddles", "--hint riddles --hint-sheet hints.svg", "--hint-sheet hints.svg")
  with_list(short_list, () => {
    outcome = run_command("list {options} --sheet sheet.svg")
    expect outcome.exit_code == 2
      and outcome.stdout == ""
      and outcome.stderr.replace("--hint-sheet", "").contains("--hint")
    expect scenarios.read_file("sheet.svg") is none and scenarios.read_file("hints.svg") is none
  })
}

test "the hint sheet has the printed rows and hints, with no other page and no seed"
    with scenarios {
  with_list(short_list, () => {
    printed = run_command("list --hint starts --hint-sheet hints.svg").stdout.lines()
    slots = read_drawing(saved("hints.svg")).slots[1..]  // The example comes first.
    expect slots.size == 2
    for at, shapes in slots {
      (heading, row, hint) = (printed[2 + 2 * at], printed[3 + 2 * at], printed[8 + at][3..])
      expect shapes.map(shape => shape.text).join("")
        == heading + (row + hint).replace(" ", "").replace("_", "")
    }
  })
}

test "the hint sheet can't be the list, the sheet or the key" with scenarios {
  other = each("list", "sheet.svg", "key.svg")
  with_list(short_list, () => {
    expect run_command("list --hint starts --sheet sheet.svg --key key.svg --hint-sheet ./{other}")
      == refusal(2, "\"{other}\" and \"./{other}\" have to be separate files")
    expect run_command("list --hint starts --hint-sheet ./list")
      == refusal(2, "\"list\" and \"./list\" have to be separate files")
    expect scenarios.read_file("list") == short_list
    expect scenarios.read_file("sheet.svg") is none and scenarios.read_file("key.svg") is none
  })
}

test "a hint sheet that can't be written leaves a sheet and a key that match" with scenarios {
  with_list(short_list, () => {
    pages = "--sheet sheet.svg --key key.svg --hint-sheet missing/hints.svg"
    expect run_command("list --hint lengths {pages}").exit_code == 3
    expect rows_in("sheet.svg").size == 2 and rows_in("key.svg") == rows_in("sheet.svg")
  })
}

test "the choices are the answer among the decoys that are nearest in length" with scenarios {
  birds = "Birds: owl, wren, robin, sparrow, blackbird, yellowhammer\n"
  with_list(birds + "Fish: cod, hake, trout, salmon, haddock, mackerel\n", () => {
    expect run_command("list --group Birds --count 1 --seed 1 --hint choices") == CommandResult {
      stdout: """
        Two Words in One Line (medium, seed 1)

        1. Birds
           B S L A P C A R K R B I O R W D

        Hints
        1. BLACKBIRD, ROBIN, SPARROW, YELLOWHAMMER

        Answers
        1. BLACKBIRD + SPARROW (hiding score 85)

        """,
    }
  })
}

test "another row's answer can be a decoy, and the order ignores spaces and accents"
    with scenarios {
  with_list("Treats: ice lolly, éclair, iced bun, fudge\n", () => {
    expect run_command("list --seed 1 --hint choices") == CommandResult {
      stdout: """
        Two Words in One Line (medium, seed 1)

        1. Treats
           I C I E C L O E D L B L U N Y
        2. Treats
           É F C U D L G A I E R

        Hints
        1. ÉCLAIR, FUDGE, ICED BUN, ICE LOLLY
        2. ÉCLAIR, FUDGE, ICED BUN, ICE LOLLY

        Answers
        1. ICED BUN + ICE LOLLY (hiding score 65)
        2. ÉCLAIR + FUDGE (hiding score 88)

        """,
    }
  })
}

test "a group that runs out gives fewer decoys, and a row with none gets its starts"
    with scenarios {
  with_list("Drinks: whisky, stout\nPets: rabbit, hamster, budgie\n", () => {
    expect run_command("list --seed 1 --hint choices") == CommandResult {
      stdout: """
        Two Words in One Line (medium, seed 1)

        1. Drinks
           W S H T O I U S K T Y
        2. Pets
           B H U A M D S G T E I R E

        Hints
        1. S____ + W_____
        2. BUDGIE, HAMSTER, RABBIT

        Answers
        1. STOUT + WHISKY (hiding score 88)
        2. HAMSTER + BUDGIE (hiding score 86)

        """,
    }
  })
}

test "my title takes the usual one's place in the printed text" with scenarios {
  longest = "Willow Court Wednesday Morning Puzzle Club, 13 January 2027!"
  (typed, options, first_line, row, score) = each(
    ("Friday Club", "--seed 1", "Friday Club (medium, seed 1)", "M H I N O C L E P L I Y E", 81),
    (
      " {longest} ",
      "--grade easy --seed 3",
      "{longest} (easy, seed 3)",
      "M I N H O C L E L P Y I E",
      50,
    ),
  )
  with_list(christmas, () => {
    expect run_titled(typed, "{options} --sheet sheet.svg --key key.svg") == CommandResult {
      stdout: "{first_line}\n\n1. Christmas\n   {row}\n\n"
        + "Answers\n1. HOLLY + MINCE PIE (hiding score {score})\n",
    }
  })
}

test "a title keeps its accents and punctuation" with scenarios {
  with_list(garden_birds, () => {
    options = "--grade hard --count 1 --seed 2 {every_page}"
    expect run_titled(`Café Quiz #3: "Q&A" <part 2>`, options) == CommandResult {
      stdout: """
        Café Quiz #3: "Q&A" <part 2> (hard, seed 2)

        1. Birds
           W B L R A O C K E W B N I R L D

        Hints
        1. O__ + B________ + W___

        Answers
        1. OWL + BLACKBIRD + WREN (hiding score 80)

        """,
    }
  })
}

test "a title's white space is tidied" with scenarios {
  with_list(garden_birds, () => {
    expect run_titled("  Week 12\n\tat   St. Anne’s ", "--count 2 --seed 5") == CommandResult {
      stdout: """
        Week 12 at St. Anne’s (medium, seed 5)

        1. Birds
           W O R E W N L
        2. Birds
           M S A P A G R P I R O E W

        Answers
        1. WREN + OWL (hiding score 90)
        2. SPARROW + MAGPIE (hiding score 81)

        """,
    }
  })
}

test "a title that's empty, too long or unprintable is refused, and nothing is saved"
    with scenarios {
  (typed, reason) = each(
    ("", "can't be empty"),
    (" \t ", "can't be empty"),
    (
      "Willow Court Wednesday Morning Puzzle Club, 13 January 2027!!",
      "can't have over 60 characters",
    ),
    ("Friday\u{7}Club", "can't have a control character, or anything else that isn't text"),
  )
  with_list(christmas, () => {
    expect run_titled(typed, every_page) == refusal(2, "--title {reason}")
    expect ["sheet.svg", "key.svg", "hints.svg"].all(file => scenarios.read_file(file) is none)
  })
}

test "each page and its tab have the printed title, and nothing else changes" with scenarios {
  title = each(
    "Friday Club",
    `Café #3: "Q&A" <part 2>`,
    "</title><g>]]>&amp;",
    "--Anne's--",
    "W".repeat(60),
  )
  pages = [("sheet.svg", ""), ("hints.svg", ""), ("key.svg", ": Key")]
  with_list(themes, () => {
    usual_text = run_command("list --seed 1 {every_page}").stdout
    usual_pages = pages.map(((file, _)) => read_drawing(saved(file)))
    expect run_titled(title, "--seed 1 {every_page}")
      == CommandResult { stdout: title + usual_text.trim_prefix("Two Words in One Line") }

    for at, (file, ending) in pages {
      (drawing, usual) = (read_drawing(saved(file)), usual_pages[at])
      expect drawing.name == title + ending and drawing.frame[0].text == title + ending
      expect usual.name == "Two Words in One Line{ending}" and usual.frame[0].text == usual.name
      expect drawing.frame[1..] == usual.frame[1..] and drawing.slots == usual.slots

      // The title is between the margins, and above all else.
      area = drawing.frame[0].area
      expect 140 <= area.left and area.right <= 1960 and 100 <= area.top and area.bottom <= 240
      expect (drawing.slots.join([]) + drawing.frame[1..]).all(shape => shape.area.top > 270)
    }
  })
}

test "a word that's in my title isn't woven, whatever its capitals, accents and marks"
    with scenarios {
  title = each("Holly's Birthday", "HÖLLY", "Hollywood night", "Mince-pies & sherry")
  with_list(christmas, () => {
    outcome = run_titled(title, every_page)
    expect outcome.exit_code == 1 and scenarios.read_file("sheet.svg") is none
    expect outcome.stderr.contains("A word that's in a group's name or your title isn't used")
  })
}

test "an & in my title gives away a word with AND" with scenarios {
  with_list("Food: fish and chips, pie and mash, sausage roll\n", () => {
    expect run_titled("Fish & Chips Friday", "--seed 1") == printout(
      1,
      "Food",
      "P S I A U E A S N A G D E R M O A S L H L",
      "SAUSAGE ROLL + PIE AND MASH (hiding score 84)",
      own_title: "Fish & Chips Friday",
    )
  })
}

test "an ʻokina in a heading doesn't hide a word" with scenarios {
  with_list("Hawaiʻi trip: Hawaii, ukulele, volcano\n", () => {
    expect run_command("list --seed 1") == printout(
      1,
      "Hawaiʻi trip",
      "U V K O L U C L A N E L O E",
      "VOLCANO + UKULELE (hiding score 83)",
    )
  })
}

test "a seed whose answers weren't given away keeps its puzzles" with scenarios {
  (seed, row, answer) = each(
    (3, "V H O L U C L A N A O", "HULA + VOLCANO (hiding score 77)"),
    (4, "U S K U U L R E L F E", "UKULELE + SURF (hiding score 66)"),
    (6, "U H K U U L L E A L E", "HULA + UKULELE (hiding score 38)"),
  )
  with_list(hawaii_trip, () => {
    expect run_command("list -n 1 --seed {seed}") == printout(seed, "Hawaiʻi trip", row, answer)
  })
}

test "a titled seed whose answers weren't given away keeps its puzzles" with scenarios {
  (seed, row) = each(
    (1, "H G A D R D A V O Y C K"),
    (3, "C H U A D R D R O C Y K"),
    (4, "P G I R A E V Y"),
    (5, "C P U I R R E Y"),
    (6, "H P A D I D O E C K"),
  )
  with_list("Food: fish and chips, pie, peas, gravy, haddock, curry\n", () => {
    expect run_titled("Fish & Chips, peas", "-n 1 --seed {seed}").stdout.lines()[3] == "   {row}"
  })
}

test "a title changes a seed's puzzles only if it has one of their answers" with scenarios {
  with_list(garden_birds, () => {
    var kept = 0
    for seed in 1..=12 {
      usual = run_command("list -n 1 --seed {seed}").stdout.trim_prefix("Two Words in One Line")
      titled = run_titled("Robin's Party", "-n 1 --seed {seed}")
      expect titled.exit_code == 0 and not titled.stdout.contains("ROBIN")
      if usual.contains("ROBIN") { continue }
      expect titled.stdout == "Robin's Party{usual}"
      kept += 1
    }

    expect 0 < kept < 12
  })
}

test "a word that's in my title is still a second answer, and can be a decoy" with scenarios {
  with_list("Fish: catfish, salmon\nPets: cat\nFoods: fish\nBirds: owl, wren, robin", () => {
    expect run_titled("Cat show", "--group Fish").exit_code == 1
    expect run_titled("Robin's Party", "--group Birds --hint choices").stdout
      .contains("1. OWL, ROBIN, WREN\n")
  })
}

test "a seed's puzzles are made again for a title first, and then for an ʻokina" with scenarios {
  (seed, answer) = each(
    (3, "HULA + VOLCANO"),     // Nothing was given away.
    (20, "HULA + VOLCANO"),    // It wove SURF, so just that is left out.
    (158, "MANGO + VOLCANO"),  // It wove HAWAII, so just that is left out.
    (4, "VOLCANO + UKULELE"),  // It wove HAWAII once SURF was left out, but not the reverse.
    (9, "UKULELE + VOLCANO"),  // It wove each once the other was left out, so both are.
  )
  with_list(hawaii_trip, () => {
    expect run_titled("Surf Club", "-n 1 --seed {seed}").stdout.contains("\n1. {answer} (")
  })
}

test "a title that has one of a seed's answers gives it other puzzles" with scenarios {
  with_list(garden_birds, () => {
    expect run_titled("Robin's Party", "--count 2 --seed 1") == CommandResult {
      stdout: """
        Robin's Party (medium, seed 1)

        1. Birds
           B M L A G A C P K I B I E R D
        2. Birds
           S P O A R W R O L W

        Answers
        1. BLACKBIRD + MAGPIE (hiding score 73)
        2. SPARROW + OWL (hiding score 68)

        """,
    }
  })
}

test "a group that's drawn on keeps its name's words out, even if it gets no row" with scenarios {
  with_list("Islands: Hawaii, Samoa, Tahiti\nHawaiʻi trip: surf\n", () => {
    expect run_command("list --seed 1")
      == printout(1, "Islands", "T A S H A M I O T I A", "TAHITI + SAMOA (hiding score 77)")
  })
}

test "a list from a spreadsheet can have comments, and name a group twice" with scenarios {
  list = "\u{feff}# Week one\r\nRoom #2: table\tchair # and a rug\r\nGarden: spade, hose\r\n"
    + "Pets: rabbit, budgie\r\nROOM #2:\r\n  lamp, sofa, Table\r\n"
  with_list(list, () => {
    options = `--group "room #2" --group Garden --grade easy --seed 4`
    expect run_command("list {options}") == CommandResult {
      stdout: """
        Two Words in One Line (easy, seed 4)

        1. Garden
           S P H O A S D E E
        2. Room #2
           C H A S O I F R A
        3. Room #2
           T L A M A B L P E

        Answers
        1. HOSE + SPADE (hiding score 50)
        2. CHAIR + SOFA (hiding score 50)
        3. LAMP + TABLE (hiding score 50)

        """,
    }
  })
}

test "of two mistakes, the one that's checked first is reported" with scenarios {
  (options, exit_code, message) = each(
    ("list --title '' --sheet list", 2, "--title can't be empty"),
    ("list --sheet a --key ./a --hint-sheet ./list", 2, `"list" and "./list" have to be`),
    ("list --sheet a --key ./a --hint-sheet ././a", 2, `"a" and "./a" have to be`),
    ("drinks --key a --hint-sheet ./a", 2, `"a" and "./a" have to be`),
    ("drinks --group Birds", 2, "drinks, line 3:"),
    ("list --count 3 --seed 1 --sheet autumn.txt", 1, "found only 2 puzzles"),
    ("list --sheet missing/a --hint-sheet autumn.txt", 2, `"autumn.txt" isn't an SVG page`),
  )
  with_list(short_list, () => {
    scenarios.write_file("drinks", "Drinks: tea, milk\n\n7up\n")
    scenarios.write_file("autumn.txt", "Autumn: acorn, conker\n")
    outcome = run_command("{options} --hint starts")
    expect outcome.exit_code == exit_code and outcome.stdout == ""
    expect outcome.stderr.starts_with("weave: {message}")
    expect saved("autumn.txt") == "Autumn: acorn, conker\n"
  })
}

test "a key that can't be written leaves the sheet saved, and no hint sheet" with scenarios {
  with_list(garden_birds, () => {
    pages = "--sheet sheet.svg --key missing/key.svg --hint-sheet hints.svg"
    outcome = run_command("list --seed 1 --hint starts {pages}")
    expect outcome.exit_code == 3 and outcome.stdout == ""
    expect outcome.stderr.contains("missing/key.svg")
    expect saved("sheet.svg").contains(">medium, seed 1<")
    expect scenarios.read_file("hints.svg") is none
  })
}
