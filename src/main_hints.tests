// Runs of the command that ask for hints.
import server/scenarios { CommandResult, run_command }
import ./drawings { read_drawing }
import ./grades { Grade }
import ./helpers { themes }
import ./hints { HintKind }
import ./main { christmas, rows_in, saved, short_list, with_list }

test "the lengths are printed between the rows and the answers" with scenarios {
  with_list(christmas, () => {
    pages = each("", " --sheet sheet.svg --hint-sheet hints.svg --key key.svg")
    expect run_command("list --seed 1 --hint lengths{pages}") == CommandResult {
      stdout: """
        Two Words in One Line (medium, seed 1)

        1. Christmas
           M H I N O C L E P L I Y E

        Hints
        1. _____ + _____ ___

        Answers
        1. HOLLY + MINCE PIE (hiding score 81)

        """,
    }
  })
}

test "the starts show each entry's first letter, even after a mark" with scenarios {
  with_list("Music: ’cello, hi-fi, étude\n", () => {
    expect run_command("list --grade hard --seed 2 --hint starts") == CommandResult {
      stdout: """
        Three Words in One Line (hard, seed 2)

        1. Music
           É H T C U I E F L L I D E O

        Hints
        1. ’C____ + É____ + H_-__

        Answers
        1. ’CELLO + ÉTUDE + HI-FI (hiding score 81)

        """,
    }
  })
}

test "the choices are the answer among the decoys that are nearest in length" with scenarios {
  birds = "Birds: owl, wren, robin, sparrow, blackbird, yellowhammer\n"
  with_list(birds + "Fish: cod, hake, trout, salmon, haddock, mackerel\n", () => {
    expect run_command("list --group Birds --count 1 --seed 1 --hint choices") == CommandResult {
      stdout: """
        Two Words in One Line (medium, seed 1)

        1. Birds
           B S L A P C A R K R B I O R W D

        Hints
        1. BLACKBIRD, ROBIN, SPARROW, YELLOWHAMMER

        Answers
        1. BLACKBIRD + SPARROW (hiding score 85)

        """,
    }
  })
}

test "another row's answer can be a decoy, and the order ignores spaces and accents"
    with scenarios {
  with_list("Treats: ice lolly, éclair, iced bun, fudge\n", () => {
    expect run_command("list --seed 1 --hint choices") == CommandResult {
      stdout: """
        Two Words in One Line (medium, seed 1)

        1. Treats
           I C I E C L O E D L B L U N Y
        2. Treats
           É F C U D L G A I E R

        Hints
        1. ÉCLAIR, FUDGE, ICED BUN, ICE LOLLY
        2. ÉCLAIR, FUDGE, ICED BUN, ICE LOLLY

        Answers
        1. ICED BUN + ICE LOLLY (hiding score 65)
        2. ÉCLAIR + FUDGE (hiding score 88)

        """,
    }
  })
}

test "a group that runs out gives fewer decoys, and a row with none gets its starts"
    with scenarios {
  with_list("Drinks: whisky, stout\nPets: rabbit, hamster, budgie\n", () => {
    expect run_command("list --seed 1 --hint choices") == CommandResult {
      stdout: """
        Two Words in One Line (medium, seed 1)

        1. Drinks
           W S H T O I U S K T Y
        2. Pets
           B H U A M D S G T E I R E

        Hints
        1. S____ + W_____
        2. BUDGIE, HAMSTER, RABBIT

        Answers
        1. STOUT + WHISKY (hiding score 88)
        2. HAMSTER + BUDGIE (hiding score 86)

        """,
    }
  })
}

test "hints change nothing else that's printed, and nor the sheet or the key" with scenarios {
  (kind, grade) = (each(HintKind.all), each(Grade.medium, :hard))
  with_list(themes, () => {
    command = "list --grade {grade.name} --seed 3 -n 3"
    plain = run_command("{command} --sheet sheet.svg --key key.svg").stdout
    pages = "--sheet sheet2.svg --key key2.svg --hint-sheet hints.svg"
    hinted = run_command("{command} --hint {kind.name} {pages}").stdout
    [title, rows, hint_lines, answers] =
      hinted.split_text("\n\n") else panic("a section is missing")
    expect plain == [title, rows, answers].join("\n\n") and hint_lines.lines().size == 4
    expect rows_in("sheet.svg").size == 3 and rows_in("key.svg").size == 3
    expect scenarios.read_file("sheet2.svg") == scenarios.read_file("sheet.svg")
    expect scenarios.read_file("key2.svg") == scenarios.read_file("key.svg")
  })
}

test "the hint sheet has the printed rows and hints, with no other page and no seed"
    with scenarios {
  with_list(short_list, () => {
    printed = run_command("list --hint starts --hint-sheet hints.svg").stdout.lines()
    slots = read_drawing(saved("hints.svg")).slots[1..]  // The example comes first.
    expect slots.size == 2
    for at, shapes in slots {
      (heading, row, hint) = (printed[2 + 2 * at], printed[3 + 2 * at], printed[8 + at][3..])
      expect shapes.map(shape => shape.text).join("")
        == heading + (row + hint).replace(" ", "").replace("_", "")
    }
  })
}

test "an unknown kind of hint is refused, and so is a hint sheet with no kind" with scenarios {
  options =
    each("--hint riddles", "--hint riddles --hint-sheet hints.svg", "--hint-sheet hints.svg")
  with_list(short_list, () => {
    outcome = run_command("list {options} --sheet sheet.svg")
    expect outcome.exit_code == 2
      and outcome.stdout == ""
      and outcome.stderr.replace("--hint-sheet", "").contains("--hint")
    expect scenarios.read_file("sheet.svg") is none and scenarios.read_file("hints.svg") is none
  })
}
