test "a line gives a kind, a campaign and a set of words" {
  set = parse("keyword\t Summer Sale \tShoes red shoes")
  expect set == WordSet {
    kind: :keyword,
    campaign: "Summer Sale",
    match_type: :broad,
    words: ["red", "shoes"],
  }

  expect set.line() == "keyword\tSummer Sale\tred shoes"
  expect parse("exclusion\tSale\tfree").kind == :exclusion
}

test "a line that isn't a set is refused" {
  expect parse([0xff]) fails :not_utf8
  expect parse("keyword sale red shoes") fails :wrong_columns
  expect parse("keyword\tsale\tred shoes\t0.25") fails :wrong_columns
  expect parse("negative\tsale\tfree") fails :unknown_kind
  expect parse("keyword\t \tshoes") fails :bad_campaign
  expect parse("keyword\tsa\u{1b}le\tshoes") fails :bad_campaign
  expect parse("exclusion\tsale\t \u{a0}") fails :no_words
}

test "brackets around the words make an exact set, and any quotes a quoted one" (kind: Kind) {
  space = each("", " \u{3000}", "\u{200b}", "\u{200e} \u{feff}\u{a0}\u{ad}")
  exact = parse("{kind.name}\tsale\t{space}[ Shoes,  red] [RED]{space}")
  expect exact.match_type == :exact(["shoes", "red", "red"]) and exact.words == ["red", "shoes"]
  expect exact.line() == "{kind.name}\tsale\t[shoes red red]"

  (opening, closing) = (each(`"`, "“", "”"), each(`"`, "“", "”"))
  quoted = parse("{kind.name}\tsale\t{space}{opening}[Shoes] red\" red{closing}{space}")
  expect quoted == WordSet { ..exact, match_type: :quoted(["shoes", "red", "red"]) }
  expect quoted.line() == "{kind.name}\tsale\t\"shoes red red\""
}

test "no invisible character hides a mark, or becomes part of a word" {
  typed = each("[red shoes]", "“red shoes”")
  plain = parse("exclusion\tsale\t{typed}")

  // These are the ranges of Unicode's Default_Ignorable_Code_Point.
  for (first, last) in [
    (0xad, 0xad),
    (0x34f, 0x34f),
    (0x61c, 0x61c),
    (0x115f, 0x1160),
    (0x17b4, 0x17b5),
    (0x180b, 0x180f),
    (0x200b, 0x200f),
    (0x202a, 0x202e),
    (0x2060, 0x206f),
    (0x3164, 0x3164),
    (0xfe00, 0xfe0f),
    (0xfeff, 0xfeff),
    (0xffa0, 0xffa0),
    (0xfff0, 0xfff8),
    (0x1bca0, 0x1bca3),
    (0x1d173, 0x1d17a),
    (0xe0000, 0xe0fff),
  ] {
    for code in first..=last {
      c = Char.of(u32(code)) else panic("it isn't a character")
      expect parse("exclusion\tsale\t{c} {c}{typed}{c} {c}") == plain
    }
  }
}

test "words that begin with a mark have to end with its partner" {
  typed = each(
    "[red shoes",
    "[red] shoes",
    `"red" shoes`,
    "“red shoes",
    "”red shoes",
    `[red shoes"`,
    `"red shoes]`,
    "\u{200b}[red shoes",
    "[red shoes］",
    "\u{200e}\"\u{200b}",
    "[",
    `"`,
    "”",
  )
  expect parse("keyword\tsale\t{typed}") fails :unclosed_mark
}

test "marks need words between them" {
  expect parse(
    "keyword\tsale\t{each("[]", `""`, "[ ? ]", "“ ”", "\u{200b}[\u{ad}]")}"
  ) fails :no_words
}

test "other brackets and quotes only separate words" {
  typed = each(
    "red [shoes]",
    `red "shoes"`,
    "red shoes”",
    "shoes] [red",
    "]red shoes[",
    "［red shoes］",
    "\u{ff02}red shoes\u{ff02}",
    "\u{200b}［red shoes］",
    "\u{1}[red shoes]",
  )
  expect parse("keyword\t[Sale]\t{typed}")
    == WordSet { kind: :keyword, campaign: "[Sale]", match_type: :broad, words: ["red", "shoes"] }
}

test "a set's line gives the same set" (kind: Kind, campaign: Text, phrase: Text) {
  (opening, closing) = each(("", ""), ("“", "”"), ("[", "]"))
  set = parse("{kind.name}\t{campaign}\t{opening}{phrase}{closing}") catch _ { return }
  expect parse(set.line()) == set
}
