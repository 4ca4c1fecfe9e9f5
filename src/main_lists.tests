// Runs of the command on lists as they're typed, and on chosen groups of them.
import server/scenarios { CommandResult, run_command }
import ./main { captions_in, printout, refusal, short_list, with_list }

test "a list that can't be used is explained" with scenarios {
  with_list("Drinks: tea\n7up", () => {
    expect run_command("list")
      == refusal(2, "list, line 2: \"7up\" has a character that can't go on a letter tile")
    expect run_command("other") == refusal(2, "\"other\": no such file or folder")
    scenarios.write_file("other", "# Nothing yet\n")
    expect run_command("other") == refusal(2, "the list has no groups")
  })
}

test "a list from a spreadsheet can have comments, and name a group twice" with scenarios {
  list = "\u{feff}# Week one\r\nRoom #2: table\tchair # and a rug\r\nGarden: spade, hose\r\n"
    + "Pets: rabbit, budgie\r\nROOM #2:\r\n  lamp, sofa, Table\r\n"
  with_list(list, () => {
    options = `--group "room #2" --group Garden --grade easy --seed 4`
    expect run_command("list {options}") == CommandResult {
      stdout: """
        Two Words in One Line (easy, seed 4)

        1. Garden
           S P H O A S D E E
        2. Room #2
           C H A S O I F R A
        3. Room #2
           T L A M A B L P E

        Answers
        1. HOSE + SPADE (hiding score 50)
        2. CHAIR + SOFA (hiding score 50)
        3. LAMP + TABLE (hiding score 50)

        """,
    }
  })
}

test "bullets aren't part of a heading, an answer or a hint" with scenarios {
  with_list("• Toys:\n- yo-yo\n  * marbles\nT. rex\n•\tkite\n– hoop\n-\trattle\n", () => {
    expect run_command("list --seed 1 --hint starts") == CommandResult {
      stdout: """
        Two Words in One Line (medium, seed 1)

        1. Toys
           H Y O O O Y P O
        2. Toys
           K T I R E T X E
        3. Toys
           M R A R A B L T E T L S E

        Hints
        1. H___ + Y_-__
        2. T. ___ + K___
        3. R_____ + M______

        Answers
        1. HOOP + YO-YO (hiding score 25)
        2. T. REX + KITE (hiding score 91)
        3. RATTLE + MARBLES (hiding score 72)

        """,
    }

    scenarios.write_file("foods", "Foods:\n- apple\n- bread\n")
    expect run_command("foods --seed 1 --key key.svg").exit_code == 0
    expect captions_in("key.svg") == ["1. Foods: BREAD + APPLE"]
  })
}

test "a word processor's apostrophes and hyphens get no tile, and stay in the answer"
    with scenarios {
  (theme, entries, row, answer) = each(
    ("Slang", "‘em, hi\u{2011}fi", "H E I F M I", "HI\u{2011}FI + ‘EM (hiding score 87)"),
    ("Ward", "ma’am, x\u{2013}ray", "M X A A R A M Y", "X\u{2013}RAY + MA’AM (hiding score 75)"),
  )
  with_list("{theme}: {entries}\n", () => {
    expect run_command("list --seed 1") == printout(1, theme, row, answer)
  })
}

test "the key keeps the marks that were typed" with scenarios {
  with_list("Music: rock ‘n’ roll, swing\n", () => {
    expect run_command("list --key key.svg").exit_code == 0
    expect captions_in("key.svg")[0].contains("ROCK ‘N’ ROLL")
  })
}

test "only the named groups are woven" with scenarios {
  with_list(short_list, () => {
    printed = run_command("list --group FOODS").stdout
    expect printed.contains("ICE CREAM") and not printed.contains("TIGER")
    expect run_command("list --group foods --group animals -n 2").exit_code == 0
    expect run_command("list --group Birds")
      == refusal(2, "there's no group named \"Birds\". The list has Animals, Foods")
  })
}

test "a group is found with any apostrophe, and its heading keeps the first" with scenarios {
  with_list("Children’s games: conkers\nChildren's games: marbles\n", () => {
    expect run_command(`list --group "Children's games" --seed 1`) == printout(
      1,
      "Children’s games",
      "C M O N A K R B E L R S E S",
      "MARBLES + CONKERS (hiding score 83)",
    )
  })
}

test "a group that wasn't named can still supply a second answer" with scenarios {
  with_list("Fish: catfish, salmon\nPets: cat\nFoods: fish", () => {
    outcome = run_command("list --group Fish")
    expect outcome.exit_code == 1 and outcome.stderr.starts_with("weave: found no puzzles.")
  })
}
