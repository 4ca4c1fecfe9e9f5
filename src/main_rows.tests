// Runs of the command that try which weave a row gets: the best one that isn't rude.
import server/scenarios { run_command }
import ./main { captions_in, printout, with_list }

test "words with few weaves get their best row" with scenarios {
  (theme, entries, seed, row, answer) = each(
    (
      "States",
      "Illinois, Oklahoma, Pennsylvania",
      2,
      "P I E O N L N L S I Y N L K V O A L N A I H I O A M S A",
      "ILLINOIS + PENNSYLVANIA + OKLAHOMA (hiding score 70)",
    ),
    (
      "Flowers",
      "jasmine, lavender, sweet pea",
      9,
      "S L W A E J E V A T E P N S E D M E I A N R E",
      "JASMINE + LAVENDER + SWEET PEA (hiding score 90)",
    ),
  )
  with_list("{theme}: {entries}\n", () => {
    expect run_command("list --grade expert --seed {seed}")
      == printout(seed, theme, row, answer, :expert)
  })
}

test "a seed whose samples gave the best row at a later try keeps its answer" with scenarios {
  with_list("Foods: cranberry, custard, potato\n", () => {
    expect run_command("list --grade expert --seed 2588") == printout(
      2588,
      "Foods",
      "C C P R U A S N T B A O R T E A D R T R O Y",
      "POTATO + CUSTARD + CRANBERRY (hiding score 76)",
      :expert,
    )
  })
}

test "a weave that spells something rude gives way to a clean one" with scenarios {
  (theme, entries, seed, row, answer) = each(
    ("Drinks", "whisky, stout", 6, "W S H T O I U S K T Y", "STOUT + WHISKY (hiding score 88)"),
    ("Foods", "bread, toast", 1, "B T R O A E S A D T", "TOAST + BREAD (hiding score 87)"),
    ("Short", "at, sit", 1, "S A I T T", "SIT + AT (hiding score 66)"),
    ("Short", "ás, ré", 1, "R Á É S", "RÉ + ÁS (hiding score 100)"),
    ("Short", "ass, red", 1, "R A E S S D", "RED + ASS (hiding score 87)"),
  )
  with_list("{theme}: {entries}\n", () => {
    expect run_command("list --seed {seed}") == printout(seed, theme, row, answer)
  })
}

test "an innocent list doesn't spell a sexual word" with scenarios {
  with_list("Countries: Greece, Japan\n", () => {
    expect run_command("list --grade medium --seed 1")
      == printout(1, "Countries", "G J R E A E P A C N E", "JAPAN + GREECE (hiding score 88)")

    scenarios.write_file("pets", "Pets: puppies, kittens\n")
    printed = run_command("pets --seed 1").stdout
    expect not printed.contains("P E N I S") and printed.contains("(hiding score 79)")
  })
}

test "words whose only fair weave is rude give no puzzle" with scenarios {
  with_list("Short: as, re\nOther: ra, es\n", () => {
    outcome = run_command("list --group Short --seed 1")
    expect outcome.exit_code == 1 and outcome.stdout == ""
    expect outcome.stderr.starts_with("weave: found no puzzles.")
  })
}

test "a rude word in the list is an answer like any other, under its own heading" with scenarios {
  with_list("Birds of Scunthorpe: tit, wren", () => {
    expect run_command("list --sheet sheet.svg --key key.svg").stdout.contains("TIT")
    expect captions_in("sheet.svg") == ["1. Birds of Scunthorpe"]
    expect captions_in("key.svg")[0].contains("TIT")
  })
}

test "a rude word in the list counts as a second answer" with scenarios {
  (others, exit_code) = each(("mouse", 0), ("mouse, tit", 1))
  with_list("Birds: titmouse, sparrow\nOthers: {others}", () => {
    expect run_command("list --group Birds").exit_code == exit_code
  })
}
