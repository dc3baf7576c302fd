test "brackets around the words make an exact set, and any quotes a quoted one" (kind: Kind) {
  space = each("", " \u{3000}", "\u{200b}", "\u{200e} \u{feff}\u{a0}\u{ad}")
  exact = parse_new("{kind.name}\tsale\t{space}[ Shoes,  red] [RED]{space}")
  expect exact.match_type == :exact(["shoes", "red", "red"]) and exact.words == ["red", "shoes"]
  expect exact.line() == "{kind.name}\tsale\t[shoes red red]"

  (opening, closing) = (each(`"`, "“", "”"), each(`"`, "“", "”"))
  quoted = parse_new("{kind.name}\tsale\t{space}{opening}[Shoes] red\" red{closing}{space}")
  expect quoted == WordSet { ..exact, match_type: :quoted(["shoes", "red", "red"]) }
  expect quoted.line() == "{kind.name}\tsale\t\"shoes red red\""
}

test "no invisible character hides a mark, or becomes part of a word" {
  typed = each("[red shoes]", "“red shoes”")
  plain = parse_new("exclusion\tsale\t{typed}")
  each_invisible(c => {
    expect parse_new("exclusion\tsale\t{c} {c}{typed}{c} {c}") == plain
  })
}

test "words that begin with a mark have to end with its partner" {
  typed = each(
    "[red shoes",
    "[red] shoes",
    `"red" shoes`,
    "“red shoes",
    "”red shoes",
    `[red shoes"`,
    `"red shoes]`,
    "\u{200b}[red shoes",
    "[red shoes］",
    "\u{200e}\"\u{200b}",
    "[",
    `"`,
    "”",
  )
  expect parse_new("keyword\tsale\t{typed}") fails :unclosed_mark
}

test "marks need words between them" {
  expect parse_new(
    "keyword\tsale\t{each("[]", `""`, "[ ? ]", "“ ”", "\u{200b}[\u{ad}]")}"
  ) fails :no_words
}

test "other brackets and quotes only separate words" {
  typed = each(
    "red [shoes]",
    `red "shoes"`,
    "red shoes”",
    "shoes] [red",
    "]red shoes[",
    "［red shoes］",
    "\u{ff02}red shoes\u{ff02}",
    "\u{200b}［red shoes］",
    "\u{1}[red shoes]",
  )
  expect parse_new("keyword\t[Sale]\t{typed}")
    == WordSet { kind: :keyword, campaign: "[Sale]", match_type: :broad, words: ["red", "shoes"] }
}
