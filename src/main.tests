// These tests run the real main on a simulated machine.
import server/scenarios { CommandResult, run_command }
import ./helpers { drawn_letters }
import ./page

const short_list = "Animals: tiger, mouse\nFoods: ice cream, custard\n"

fn with_list(text: Str, scene: fn()) {
  scenarios.run(main, autostart: false, files: [("list", text)], scene)
}

fn refusal(exit_code: u8, message: Str) -> CommandResult {
  CommandResult { exit_code, stderr: "weave: {message}\n" }
}

fn rows_in(file: Str) -> List<List<Char>> {
  picture = scenarios.read_file(file) else panic("the page wasn't saved")
  drawn_letters(picture)
    .map(slot => slot.filter(each => each.color == page.ink).map(each => each.letter))
}

test "prints the rows and then their answers" with scenarios {
  with_list(short_list, () => {
    expect run_command("list --seed 1") == CommandResult {
      stdout: """
        Two Words in One Line (medium, seed 1)

        1. Animals
           T M I O U G E S R E
        2. Foods
           C I U C E S C R T E A R A D M

        Answers
        1. MOUSE + TIGER (hiding score 87)
        2. CUSTARD + ICE CREAM (hiding score 80)

        """,
    }
  })
}

test "the seed that a run prints makes the same puzzles again" with scenarios {
  with_list(short_list, () => {
    first = run_command("list")
    seed = first.stdout.trim_prefix("Two Words in One Line (medium, seed ").cut(')').0
    expect run_command("list --seed {seed}") == first
  })
}

test "only the named groups are woven" with scenarios {
  with_list(short_list, () => {
    printed = run_command("list --group FOODS").stdout
    expect printed.contains("ICE CREAM") and not printed.contains("TIGER")
    expect run_command("list --group foods --group animals -n 2").exit_code == 0
    expect run_command("list --group Birds")
      == refusal(2, "there's no group named \"Birds\". The list has Animals, Foods")
  })
}

test "a group that wasn't named can still supply a second answer" with scenarios {
  with_list("Fish: catfish, salmon\nPets: cat\nFoods: fish", () => {
    outcome = run_command("list --group Fish")
    expect outcome.exit_code == 1 and outcome.stderr.starts_with("weave: found no puzzles.")
  })
}

test "a word that's in a heading isn't woven, but still counts as a second answer" with scenarios {
  with_list("Afternoon tea: tea, scone\nKitchen: teapot, kettle\nGarden: pot", () => {
    expect run_command("list").exit_code == 1  // SCONE has no partner, and TEAPOT is TEA + POT.
  })
}

test "a group that isn't woven has no heading to give a word away" with scenarios {
  with_list("Afternoon tea: scone\nDrinks: tea, milk", () => {
    expect run_command("list --group Drinks").stdout.contains("TEA")
  })
}

test "a count that was asked for is met, or nothing is made" with scenarios {
  with_list(short_list, () => {
    expect run_command("list -n 3") == refusal(
      1,
      "found only 2 puzzles. Each medium one takes 2 unused words of similar length from one "
        + "group, with at most 30 letters in all and no second answer. "
        + "A word that's in a group's name isn't used",
    )
    expect run_command("list -n 0").exit_code == 2
    expect run_command("list -n 9").exit_code == 2
  })
}

test "a list that can't be used is explained" with scenarios {
  with_list("Drinks: tea\n7up", () => {
    expect run_command("list")
      == refusal(2, "list, line 2: \"7up\" has a character that can't go on a letter tile")
    expect run_command("other") == refusal(2, "\"other\": no such file or folder")
    scenarios.write_file("other", "# Nothing yet\n")
    expect run_command("other") == refusal(2, "the list has no groups")
  })
}

test "saves the sheet, or says why it couldn't" with scenarios {
  with_list(short_list, () => {
    expect run_command("list --seed 1 --sheet sheet.svg") == run_command("list --seed 1")
    expect scenarios.read_file("sheet.svg")?.contains(">medium, seed 1<") == true
    expect run_command("list --sheet missing/sheet.svg").exit_code == 3
  })
}

test "the list is never overwritten" with scenarios {
  with_list(short_list, () => {
    expect run_command("list --sheet ./list")
      == refusal(2, "\"list\" and \"./list\" have to be separate files")
    expect run_command("list --key list").exit_code == 2
    expect scenarios.read_file("list") == short_list
  })
}

test "the key has the same rows as its sheet, even with no seed" with scenarios {
  with_list(short_list, () => {
    expect run_command("list --sheet sheet.svg --key key.svg").exit_code == 0
    expect rows_in("sheet.svg").size == 2 and rows_in("key.svg") == rows_in("sheet.svg")
  })
}

test "the key doesn't overwrite the sheet" with scenarios {
  with_list(short_list, () => {
    expect run_command("list --sheet a.svg --key ./a.svg")
      == refusal(2, "\"a.svg\" and \"./a.svg\" have to be separate files")
    expect scenarios.read_file("a.svg") is none
  })
}
