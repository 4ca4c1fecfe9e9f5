// Runs of the command that try which files its pages may be saved in.
import file_details
import io
import server/scenarios { CommandResult, run_command }
import ./main { garden_birds, refusal, rows_in, saved, short_list, with_list }

fn not_a_page(file: Str) -> CommandResult {
  refusal(2, "\"{file}\" isn't an SVG page, so it won't be replaced")
}

test "saves the sheet, or says why it couldn't" with scenarios {
  with_list(short_list, () => {
    expect run_command("list --seed 1 --sheet sheet.svg") == run_command("list --seed 1")
    expect saved("sheet.svg").contains(">medium, seed 1<")
    expect run_command("list --sheet missing/sheet.svg").exit_code == 3
  })
}

test "a key that can't be written leaves the sheet saved, and no hint sheet" with scenarios {
  with_list(garden_birds, () => {
    pages = "--sheet sheet.svg --key missing/key.svg --hint-sheet hints.svg"
    outcome = run_command("list --seed 1 --hint starts {pages}")
    expect outcome.exit_code == 3 and outcome.stdout == ""
    expect outcome.stderr.contains("missing/key.svg")
    expect saved("sheet.svg").contains(">medium, seed 1<")
    expect scenarios.read_file("hints.svg") is none
  })
}

test "a hint sheet that can't be written leaves a sheet and a key that match" with scenarios {
  with_list(short_list, () => {
    pages = "--sheet sheet.svg --key key.svg --hint-sheet missing/hints.svg"
    expect run_command("list --hint lengths {pages}").exit_code == 3
    expect rows_in("sheet.svg").size == 2 and rows_in("key.svg") == rows_in("sheet.svg")
  })
}

test "a run that's refused leaves earlier pages as they were" with scenarios {
  with_list(short_list, () => {
    scenarios.write_file("old.svg", "earlier")
    (options, exit_code) = each(("-n 3", 1), ("--group Birds", 2), ("--key list", 2))
    expect run_command("list --sheet old.svg {options}").exit_code == exit_code
    expect scenarios.read_file("old.svg") == "earlier"
  })
}

test "the list is never overwritten" with scenarios {
  with_list(short_list, () => {
    expect run_command("list --sheet ./list")
      == refusal(2, "\"list\" and \"./list\" have to be separate files")
    expect run_command("list --key list").exit_code == 2
    expect scenarios.read_file("list") == short_list
  })
}

test "the key doesn't overwrite the sheet" with scenarios {
  with_list(short_list, () => {
    expect run_command("list --sheet a.svg --key ./a.svg")
      == refusal(2, "\"a.svg\" and \"./a.svg\" have to be separate files")
    expect scenarios.read_file("a.svg") is none
  })
}

test "the hint sheet can't be the list, the sheet or the key" with scenarios {
  other = each("list", "sheet.svg", "key.svg")
  with_list(short_list, () => {
    expect run_command("list --hint starts --sheet sheet.svg --key key.svg --hint-sheet ./{other}")
      == refusal(2, "\"{other}\" and \"./{other}\" have to be separate files")
    expect run_command("list --hint starts --hint-sheet ./list")
      == refusal(2, "\"list\" and \"./list\" have to be separate files")
    expect scenarios.read_file("list") == short_list
    expect scenarios.read_file("sheet.svg") is none and scenarios.read_file("key.svg") is none
  })
}

test "another list isn't replaced when the sheet's name is forgotten" with scenarios {
  with_list("Winter: frost, sledge\n", () => {
    scenarios.write_file("autumn.txt", "Autumn: acorn, conker\n")
    expect run_command("--sheet autumn.txt list --seed 1") == not_a_page("autumn.txt")
    expect scenarios.read_file("autumn.txt") == "Autumn: acorn, conker\n"
  })
}

table Beginning | text: Str {
  nothing       | ""
  page          | "<svg"
  list          | "Pets: cat, dog\n"
  cut_short     | "<sv"
  capitals      | "<SVG"
  indented      | " <svg"
  declared      | "<?xml version=\"1.0\"?><svg"
}

data OldFile { beginning: Beginning, rest: List<u8> } where rest.size <= 8

fn OldFile.contents(self) -> List<u8> { concat([@beginning.text, @rest]) }

// What's there before a page is saved, and how the command line names it.
data Destination { before: OldFile?, is_linked: Bool, is_named_svg: Bool }

test "only an empty file or a page is replaced, and any other stops the whole run" (
  destinations: [Destination; 3],
) with scenarios {
  with_list("Pets: cat, dog\n", () => {
    var command = "list --hint starts", files = List<Text>(), refused = List<Text>()
    for at, option in ["sheet", "key", "hint-sheet"] {
      destination = destinations[at]
      file = option + if destination.is_named_svg { ".svg" } else { ".txt" }
      name = if destination.is_linked { "to-{file}" } else { file }
      if destination.is_linked {
        file_details.make_symlink_below(io.Folder.open_to_edit("."), name, file)
      }

      if destination.before?.contents() is some(contents) {
        scenarios.write_file(file, contents)
        if not contents.is_empty() and not contents.starts_with("<svg") { refused.push(name) }
      }

      command.add(" --{option} {name}")
      files.push(file)
    }

    outcome = run_command(command)
    if refused.first() is some(name) {
      expect outcome == not_a_page(name)
      expect files.map(file => scenarios.read_file_bytes(file))
        == destinations.map(destination => destination.before?.contents())
    } else {
      expect outcome.exit_code == 0 and files.all(file => saved(file).contains("1. Pets"))
    }
  })
}
