test "a line gives a kind, a campaign and a set of words" {
  set = parse("keyword\t Summer Sale \tShoes red shoes")
  expect set == WordSet {
    kind: :keyword,
    campaign: "Summer Sale",
    match_type: :broad,
    words: ["red", "shoes"],
  }

  expect set.line() == "keyword\tSummer Sale\tred shoes"
  expect parse("exclusion\tSale\tfree").kind == :exclusion
}

test "a line that isn't a set is refused" {
  expect parse([0xff]) fails :not_utf8
  expect parse("keyword sale red shoes") fails :wrong_columns
  expect parse("keyword\tsale\tred shoes\t0.25") fails :wrong_columns
  expect parse("negative\tsale\tfree") fails :unknown_kind
  expect parse("keyword\t \tshoes") fails :bad_campaign
  expect parse("keyword\tsa\u{1b}le\tshoes") fails :bad_campaign
  expect parse("exclusion\tsale\t \u{a0}") fails :no_words
}

test "words in brackets or quotes are refused as a match type" (kind: Kind, inside: Text) {
  (opening, closing) = each(("[", "]"), (`"`, `"`))
  space = each("", " \u{3000}")
  typed = "{space}{opening}{inside.replace("\t", " ")}{closing}{space}"
  expect parse("{kind.name}\tsale\t{typed}") fails :match_type
}

test "other brackets and quotes only separate words" {
  typed = each(
    "[red] shoes",
    "red [shoes]",
    `"red" shoes`,
    `red "shoes"`,
    `[red shoes"`,
    `"red shoes]`,
    "shoes] [red",
    "［red shoes］",
    "“red shoes”",
    "[red shoes]\u{200b}",
  )
  expect parse("keyword\t[Sale]\t{typed}")
    == WordSet { kind: :keyword, campaign: "[Sale]", match_type: :broad, words: ["red", "shoes"] }
}

test "a set's line gives the same set" (kind: Kind, campaign: Text, phrase: Text) {
  set = parse("{kind.name}\t{campaign}\t{phrase}") catch _ { return }
  expect parse(set.line()) == set
}
