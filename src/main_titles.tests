// Runs of the command with a title of the leader's own.
import server/scenarios { CommandResult, run_command }
import ./drawings { read_drawing }
import ./helpers { themes }
import ./main { christmas, every_page, garden_birds, refusal, run_titled, saved, with_list }

test "my title takes the usual one's place in the printed text" with scenarios {
  longest = "Willow Court Wednesday Morning Puzzle Club, 13 January 2027!"
  (typed, options, first_line, row, score) = each(
    ("Friday Club", "--seed 1", "Friday Club (medium, seed 1)", "M H I N O C L E P L I Y E", 81),
    (
      " {longest} ",
      "--grade easy --seed 3",
      "{longest} (easy, seed 3)",
      "M I N H O C L E L P Y I E",
      50,
    ),
  )
  with_list(christmas, () => {
    expect run_titled(typed, "{options} --sheet sheet.svg --key key.svg") == CommandResult {
      stdout: "{first_line}\n\n1. Christmas\n   {row}\n\n"
        + "Answers\n1. HOLLY + MINCE PIE (hiding score {score})\n",
    }
  })
}

test "a title keeps its accents and punctuation" with scenarios {
  with_list(garden_birds, () => {
    options = "--grade hard --count 1 --seed 2 {every_page}"
    expect run_titled(`Café Quiz #3: "Q&A" <part 2>`, options) == CommandResult {
      stdout: """
        Café Quiz #3: "Q&A" <part 2> (hard, seed 2)

        1. Birds
           W B L R A O C K E W B N I R L D

        Hints
        1. O__ + B________ + W___

        Answers
        1. OWL + BLACKBIRD + WREN (hiding score 80)

        """,
    }
  })
}

test "a title's white space is tidied" with scenarios {
  with_list(garden_birds, () => {
    expect run_titled("  Week 12\n\tat   St. Anne’s ", "--count 2 --seed 5") == CommandResult {
      stdout: """
        Week 12 at St. Anne’s (medium, seed 5)

        1. Birds
           W O R E W N L
        2. Birds
           M S A P A G R P I R O E W

        Answers
        1. WREN + OWL (hiding score 90)
        2. SPARROW + MAGPIE (hiding score 81)

        """,
    }
  })
}

test "a title that's empty, too long or unprintable is refused, and nothing is saved"
    with scenarios {
  (typed, reason) = each(
    ("", "can't be empty"),
    (" \t ", "can't be empty"),
    (
      "Willow Court Wednesday Morning Puzzle Club, 13 January 2027!!",
      "can't have over 60 characters",
    ),
    ("Friday\u{7}Club", "can't have a control character, or anything else that isn't text"),
  )
  with_list(christmas, () => {
    expect run_titled(typed, every_page) == refusal(2, "--title {reason}")
    expect ["sheet.svg", "key.svg", "hints.svg"].all(file => scenarios.read_file(file) is none)
  })
}

test "each page and its tab have the printed title, and nothing else changes" with scenarios {
  title = each(
    "Friday Club",
    `Café #3: "Q&A" <part 2>`,
    "</title><g>]]>&amp;",
    "--Anne's--",
    "W".repeat(60),
  )
  pages = [("sheet.svg", ""), ("hints.svg", ""), ("key.svg", ": Key")]
  with_list(themes, () => {
    usual_text = run_command("list --seed 1 {every_page}").stdout
    usual_pages = pages.map(((file, _)) => read_drawing(saved(file)))
    expect run_titled(title, "--seed 1 {every_page}")
      == CommandResult { stdout: title + usual_text.trim_prefix("Two Words in One Line") }

    for at, (file, ending) in pages {
      (drawing, usual) = (read_drawing(saved(file)), usual_pages[at])
      expect drawing.name == title + ending and drawing.frame[0].text == title + ending
      expect usual.name == "Two Words in One Line{ending}" and usual.frame[0].text == usual.name
      expect drawing.frame[1..] == usual.frame[1..] and drawing.slots == usual.slots

      // The title is between the margins, and above all else.
      area = drawing.frame[0].area
      expect 140 <= area.left and area.right <= 1960 and 100 <= area.top and area.bottom <= 240
      expect (drawing.slots.join([]) + drawing.frame[1..]).all(shape => shape.area.top > 270)
    }
  })
}
