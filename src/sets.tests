test "a line gives a kind, a campaign and a set of words" {
  set = parse("keyword\t Summer Sale \tShoes red shoes")
  expect set == WordSet {
    kind: :keyword,
    campaign: "Summer Sale",
    match_type: :broad,
    words: ["red", "shoes"],
  }

  expect set.line() == "keyword\tSummer Sale\tred shoes"
  expect parse("exclusion\tSale\tfree").kind == :exclusion
}

test "a line that isn't a set is refused" {
  expect parse([0xff]) fails :not_utf8
  expect parse("keyword sale red shoes") fails :wrong_columns
  expect parse("keyword\tsale\tred shoes\t0.25") fails :wrong_columns
  expect parse("negative\tsale\tfree") fails :unknown_kind
  expect parse("keyword\t \tshoes") fails :bad_campaign
  expect parse("keyword\tsa\u{1b}le\tshoes") fails :bad_campaign
  expect parse("exclusion\tsale\t \u{a0}") fails :no_words
}

test "brackets around the words make an exact set, and any quotes a quoted one" (kind: Kind) {
  space = each("", " \u{3000}")
  exact = parse("{kind.name}\tsale\t{space}[ Shoes,  red] [RED]{space}")
  expect exact.match_type == :exact(["shoes", "red", "red"]) and exact.words == ["red", "shoes"]
  expect exact.line() == "{kind.name}\tsale\t[shoes red red]"

  (opening, closing) = (each(`"`, "“", "”"), each(`"`, "“", "”"))
  quoted = parse("{kind.name}\tsale\t{space}{opening}[Shoes] red\" red{closing}{space}")
  expect quoted == WordSet { ..exact, match_type: :quoted(["shoes", "red", "red"]) }
  expect quoted.line() == "{kind.name}\tsale\t\"shoes red red\""
}

test "words that begin with a mark have to end with its partner" {
  typed = each(
    "[red shoes",
    "[red] shoes",
    `"red" shoes`,
    "“red shoes",
    "”red shoes",
    `[red shoes"`,
    `"red shoes]`,
    "[red shoes]\u{200b}",
    "[",
    `"`,
    "”",
  )
  expect parse("keyword\tsale\t{typed}") fails :unclosed_mark
}

test "marks need words between them" {
  expect parse("keyword\tsale\t{each("[]", `""`, "[ ? ]", "“ ”")}") fails :no_words
}

test "other brackets and quotes only separate words" {
  typed = each(
    "red [shoes]",
    `red "shoes"`,
    "red shoes”",
    "shoes] [red",
    "]red shoes[",
    "［red shoes］",
    "\u{ff02}red shoes\u{ff02}",
    "\u{200b}[red shoes]",
  )
  expect parse("keyword\t[Sale]\t{typed}")
    == WordSet { kind: :keyword, campaign: "[Sale]", match_type: :broad, words: ["red", "shoes"] }
}

test "a set's line gives the same set" (kind: Kind, campaign: Text, phrase: Text) {
  (opening, closing) = each(("", ""), ("“", "”"), ("[", "]"))
  set = parse("{kind.name}\t{campaign}\t{opening}{phrase}{closing}") catch _ { return }
  expect parse(set.line()) == set
}
