// Runs of the command in which a heading or the title could give an answer away.
import server/scenarios { CommandResult, run_command }
import ./main { christmas, every_page, garden_birds, hawaii_trip, printout, run_titled, with_list }

test "a word that's in a heading isn't woven, but still counts as a second answer" with scenarios {
  with_list("Afternoon tea: tea, scone\nKitchen: teapot, kettle\nGarden: pot", () => {
    expect run_command("list").exit_code == 1  // SCONE has no partner, and TEAPOT is TEA + POT.
  })
}

test "a group that isn't woven has no heading to give a word away" with scenarios {
  with_list("Afternoon tea: scone\nDrinks: tea, milk", () => {
    expect run_command("list --group Drinks").stdout.contains("TEA")
  })
}

test "a group that's drawn on keeps its name's words out, even if it gets no row" with scenarios {
  with_list("Islands: Hawaii, Samoa, Tahiti\nHawaiʻi trip: surf\n", () => {
    expect run_command("list --seed 1")
      == printout(1, "Islands", "T A S H A M I O T I A", "TAHITI + SAMOA (hiding score 77)")
  })
}

test "an ʻokina in a heading doesn't hide a word" with scenarios {
  with_list("Hawaiʻi trip: Hawaii, ukulele, volcano\n", () => {
    expect run_command("list --seed 1") == printout(
      1,
      "Hawaiʻi trip",
      "U V K O L U C L A N E L O E",
      "VOLCANO + UKULELE (hiding score 83)",
    )
  })
}

test "a word that's in my title isn't woven, whatever its capitals, accents and marks"
    with scenarios {
  title = each("Holly's Birthday", "HÖLLY", "Hollywood night", "Mince-pies & sherry")
  with_list(christmas, () => {
    outcome = run_titled(title, every_page)
    expect outcome.exit_code == 1 and scenarios.read_file("sheet.svg") is none
    expect outcome.stderr.contains("A word that's in a group's name or your title isn't used")
  })
}

test "a word that's in my title is still a second answer, and can be a decoy" with scenarios {
  with_list("Fish: catfish, salmon\nPets: cat\nFoods: fish\nBirds: owl, wren, robin", () => {
    expect run_titled("Cat show", "--group Fish").exit_code == 1
    expect run_titled("Robin's Party", "--group Birds --hint choices").stdout
      .contains("1. OWL, ROBIN, WREN\n")
  })
}

test "an & in my title gives away a word with AND" with scenarios {
  with_list("Food: fish and chips, pie and mash, sausage roll\n", () => {
    expect run_titled("Fish & Chips Friday", "--seed 1") == printout(
      1,
      "Food",
      "P S I A U E A S N A G D E R M O A S L H L",
      "SAUSAGE ROLL + PIE AND MASH (hiding score 84)",
      own_title: "Fish & Chips Friday",
    )
  })
}

test "a title changes a seed's puzzles only if it has one of their answers" with scenarios {
  with_list(garden_birds, () => {
    var kept = 0
    for seed in 1..=12 {
      usual = run_command("list -n 1 --seed {seed}").stdout.trim_prefix("Two Words in One Line")
      titled = run_titled("Robin's Party", "-n 1 --seed {seed}")
      expect titled.exit_code == 0 and not titled.stdout.contains("ROBIN")
      if usual.contains("ROBIN") { continue }
      expect titled.stdout == "Robin's Party{usual}"
      kept += 1
    }

    expect 0 < kept < 12
  })
}

test "a title that has one of a seed's answers gives it other puzzles" with scenarios {
  with_list(garden_birds, () => {
    expect run_titled("Robin's Party", "--count 2 --seed 1") == CommandResult {
      stdout: """
        Robin's Party (medium, seed 1)

        1. Birds
           B M L A G A C P K I B I E R D
        2. Birds
           S P O A R W R O L W

        Answers
        1. BLACKBIRD + MAGPIE (hiding score 73)
        2. SPARROW + OWL (hiding score 68)

        """,
    }
  })
}

test "a seed whose answers weren't given away keeps its puzzles" with scenarios {
  (seed, row, answer) = each(
    (3, "V H O L U C L A N A O", "HULA + VOLCANO (hiding score 77)"),
    (4, "U S K U U L R E L F E", "UKULELE + SURF (hiding score 66)"),
    (6, "U H K U U L L E A L E", "HULA + UKULELE (hiding score 38)"),
  )
  with_list(hawaii_trip, () => {
    expect run_command("list -n 1 --seed {seed}") == printout(seed, "Hawaiʻi trip", row, answer)
  })
}

test "a titled seed whose answers weren't given away keeps its puzzles" with scenarios {
  (seed, row) = each(
    (1, "H G A D R D A V O Y C K"),
    (3, "C H U A D R D R O C Y K"),
    (4, "P G I R A E V Y"),
    (5, "C P U I R R E Y"),
    (6, "H P A D I D O E C K"),
  )
  with_list("Food: fish and chips, pie, peas, gravy, haddock, curry\n", () => {
    expect run_titled("Fish & Chips, peas", "-n 1 --seed {seed}").stdout.lines()[3] == "   {row}"
  })
}

test "a seed's puzzles are made again for a title first, and then for an ʻokina" with scenarios {
  (seed, answer) = each(
    (3, "HULA + VOLCANO"),     // Nothing was given away.
    (20, "HULA + VOLCANO"),    // It wove SURF, so just that is left out.
    (158, "MANGO + VOLCANO"),  // It wove HAWAII, so just that is left out.
    (4, "VOLCANO + UKULELE"),  // It wove HAWAII once SURF was left out, but not the reverse.
    (9, "UKULELE + VOLCANO"),  // It wove each once the other was left out, so both are.
  )
  with_list(hawaii_trip, () => {
    expect run_titled("Surf Club", "-n 1 --seed {seed}").stdout.contains("\n1. {answer} (")
  })
}
