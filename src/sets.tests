// Reads a line as `add` does.
fn parse_new(line: [u8]) -> WordSet { parse(line, :new_name) }

test "a line gives a kind, a campaign and a set of words" {
  set = parse_new("keyword\t Summer Sale \tShoes red shoes")
  expect set == WordSet {
    kind: :keyword,
    campaign: "Summer Sale",
    match_type: :broad,
    words: ["red", "shoes"],
  }

  expect set.line() == "keyword\tSummer Sale\tred shoes"
  expect parse_new("exclusion\tSale\tfree").kind == :exclusion
}

test "a line that isn't a set is refused" {
  expect parse_new([0xff]) fails :not_utf8
  expect parse_new("keyword sale red shoes") fails :wrong_columns
  expect parse_new("keyword\tsale\tred shoes\t0.25") fails :wrong_columns
  expect parse_new("negative\tsale\tfree") fails :unknown_kind
  expect parse_new("keyword\t \tshoes") fails :bad_campaign
  expect parse_new("keyword\tsa\u{1b}le\tshoes") fails :bad_campaign
  expect parse_new("exclusion\tsale\t \u{a0}") fails :no_words
}

// These are the ranges of Unicode's Default_Ignorable_Code_Point, for the tests of names and marks.
const invisible_ranges = [
  (0xad, 0xad),
  (0x34f, 0x34f),
  (0x61c, 0x61c),
  (0x115f, 0x1160),
  (0x17b4, 0x17b5),
  (0x180b, 0x180f),
  (0x200b, 0x200f),
  (0x202a, 0x202e),
  (0x2060, 0x206f),
  (0x3164, 0x3164),
  (0xfe00, 0xfe0f),
  (0xfeff, 0xfeff),
  (0xffa0, 0xffa0),
  (0xfff0, 0xfff8),
  (0x1bca0, 0x1bca3),
  (0x1d173, 0x1d17a),
  (0xe0000, 0xe0fff),
]

fn each_invisible(visit: fn(Char)) {
  for (first, last) in invisible_ranges {
    for code in first..=last { visit(Char.of(u32(code)) else panic("it isn't a character")) }
  }
}

test "a set's line gives the same set" (kind: Kind, campaign: Text, phrase: Text) {
  (opening, closing) = each(("", ""), ("“", "”"), ("[", "]"))
  name_rule = each(NameRule.all)
  set = parse("{kind.name}\t{campaign}\t{opening}{phrase}{closing}", name_rule) catch _ { return }
  expect parse(set.line(), name_rule) == set
}
