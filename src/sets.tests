test "a line gives a kind, a campaign and a set of words" {
  set = parse("keyword\t Summer Sale \tShoes red shoes")
  expect set == WordSet {
    kind: :keyword,
    campaign: "Summer Sale",
    match_type: :broad,
    words: ["red", "shoes"],
  }

  expect set.line() == "keyword\tSummer Sale\tred shoes"
  expect parse("exclusion\tSale\tfree").kind == :exclusion
}

test "a line that isn't a set is refused" {
  expect parse([0xff]) fails :not_utf8
  expect parse("keyword sale red shoes") fails :wrong_columns
  expect parse("keyword\tsale\tred shoes\t0.25") fails :wrong_columns
  expect parse("negative\tsale\tfree") fails :unknown_kind
  expect parse("keyword\t \tshoes") fails :bad_campaign
  expect parse("keyword\tsa\u{1b}le\tshoes") fails :bad_campaign
  expect parse("exclusion\tsale\t \u{a0}") fails :no_words
}

test "brackets around the words make an exact set, and any quotes a quoted one" (kind: Kind) {
  space = each("", " \u{3000}", "\u{200b}", "\u{200e} \u{feff}\u{a0}\u{ad}")
  exact = parse("{kind.name}\tsale\t{space}[ Shoes,  red] [RED]{space}")
  expect exact.match_type == :exact(["shoes", "red", "red"]) and exact.words == ["red", "shoes"]
  expect exact.line() == "{kind.name}\tsale\t[shoes red red]"

  (opening, closing) = (each(`"`, "“", "”"), each(`"`, "“", "”"))
  quoted = parse("{kind.name}\tsale\t{space}{opening}[Shoes] red\" red{closing}{space}")
  expect quoted == WordSet { ..exact, match_type: :quoted(["shoes", "red", "red"]) }
  expect quoted.line() == "{kind.name}\tsale\t\"shoes red red\""
}

// These are the ranges of Unicode's Default_Ignorable_Code_Point.
const invisible_ranges = [
  (0xad, 0xad),
  (0x34f, 0x34f),
  (0x61c, 0x61c),
  (0x115f, 0x1160),
  (0x17b4, 0x17b5),
  (0x180b, 0x180f),
  (0x200b, 0x200f),
  (0x202a, 0x202e),
  (0x2060, 0x206f),
  (0x3164, 0x3164),
  (0xfe00, 0xfe0f),
  (0xfeff, 0xfeff),
  (0xffa0, 0xffa0),
  (0xfff0, 0xfff8),
  (0x1bca0, 0x1bca3),
  (0x1d173, 0x1d17a),
  (0xe0000, 0xe0fff),
]

fn each_invisible(visit: fn(Char)) {
  for (first, last) in invisible_ranges {
    for code in first..=last { visit(Char.of(u32(code)) else panic("it isn't a character")) }
  }
}

test "no invisible character hides a mark, or becomes part of a word" {
  typed = each("[red shoes]", "“red shoes”")
  plain = parse("exclusion\tsale\t{typed}")
  each_invisible(c => {
    expect parse("exclusion\tsale\t{c} {c}{typed}{c} {c}") == plain
  })
}

test "a new name may have only the invisible characters that emoji and scripts need" {
  allowed = [(0x180b, 0x180f), (0x200c, 0x200d), (0xfe00, 0xfe0f), (0xe0020, 0xe01ef)]
  each_invisible(
    c => for name in ["{c}ab", "a{c}b", "ab{c}", "{c}", "{c}\u{3000}\u{200d}"] {
      if c.is_unsafe_to_print() {
        for naming in Naming.all { expect parse_campaign(name, naming) fails :bad_campaign }
        continue
      }

      expect parse_campaign(" {name} ", :finding) == name
      if not allowed.any(((first, last)) => first <= Int(c) <= last) {
        expect parse_campaign(name, :storing) fails :hidden_in_name
      } else if name.contains("a") {
        expect parse_campaign(" {name} ", :storing) == name
      } else {
        expect parse_campaign(name, :storing) fails :bad_campaign
      }
    }
  )
}

test "words that begin with a mark have to end with its partner" {
  typed = each(
    "[red shoes",
    "[red] shoes",
    `"red" shoes`,
    "“red shoes",
    "”red shoes",
    `[red shoes"`,
    `"red shoes]`,
    "\u{200b}[red shoes",
    "[red shoes］",
    "\u{200e}\"\u{200b}",
    "[",
    `"`,
    "”",
  )
  expect parse("keyword\tsale\t{typed}") fails :unclosed_mark
}

test "marks need words between them" {
  expect parse(
    "keyword\tsale\t{each("[]", `""`, "[ ? ]", "“ ”", "\u{200b}[\u{ad}]")}"
  ) fails :no_words
}

test "other brackets and quotes only separate words" {
  typed = each(
    "red [shoes]",
    `red "shoes"`,
    "red shoes”",
    "shoes] [red",
    "]red shoes[",
    "［red shoes］",
    "\u{ff02}red shoes\u{ff02}",
    "\u{200b}［red shoes］",
    "\u{1}[red shoes]",
  )
  expect parse("keyword\t[Sale]\t{typed}")
    == WordSet { kind: :keyword, campaign: "[Sale]", match_type: :broad, words: ["red", "shoes"] }
}

// What a line means, with any problem given by its message.
type Reading = set(WordSet) | refused(Text)

fn reading_of(kind: Kind, pieces: [Str], naming: Naming) -> Reading {
  :set(parse("{kind.name}\tsale\t{pieces.join("")}", naming) catch problem {
    return :refused(problem.message)
  })
}

fn is_white(piece: Str) -> Bool { piece is " " | "\u{a0}" }

// This is written from the ticket's words. A dash that's no minus only separates, as `?` does.
fn expect_minus_rule(pieces: [Str]) {
  for kind in Kind.all {
    var plain = List<Str>(), is_bad = false
    for at, piece in pieces {
      is_first = pieces[..at].all(before => is_white(before) or before == "\u{200b}")
      is_minus = piece == "-"
        and (is_first or is_white(pieces[at - 1]))
        and pieces.get(at + 1) is some(next)
        and not is_white(next)
      if not is_minus {
        plain.push(if piece == "-" { "?" } else { piece })
      }

      if is_minus and not (is_first and kind is :exclusion) { is_bad = true }
    }

    for naming in Naming.all {
      reading = reading_of(kind, pieces, naming)
      if is_bad {
        expect reading is :refused(message) and message.contains("minus")
      } else {
        expect reading == reading_of(kind, plain, naming)
      }
    }
  }
}

test "a minus is skipped if it begins an exclusion, and is refused anywhere else" {
  alphabet: [Str] = ["-", "a", " ", "\u{a0}", "\u{200b}", "[", "]", `"`]
  size = each(1..=6)
  for number in 0..alphabet.size.pow(size) {
    expect_minus_rule(
      List.filled_by(size, at => alphabet[number / alphabet.size.pow(at) % alphabet.size])
    )
  }
}

test "a set's line gives the same set" (kind: Kind, campaign: Text, phrase: Text) {
  (opening, closing) = each(("", ""), ("“", "”"), ("[", "]"))
  naming = each(Naming.all)
  set = parse("{kind.name}\t{campaign}\t{opening}{phrase}{closing}", naming) catch _ { return }
  expect parse(set.line(), naming) == set
}
