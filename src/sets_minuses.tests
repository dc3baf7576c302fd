// What a line means, with any problem given by its message.
type Reading = set(WordSet) | refused(Text)

fn reading_of(kind: Kind, pieces: [Str], name_rule: NameRule) -> Reading {
  :set(parse("{kind.name}\tsale\t{pieces.join("")}", name_rule) catch problem {
    return :refused(problem.message)
  })
}

fn is_white(piece: Str) -> Bool { piece is " " | "\u{a0}" }

// This is written from README.md's rule. A dash that's no minus only separates, as `?` does.
fn expect_minus_rule(pieces: [Str]) {
  for kind in Kind.all {
    var plain = List<Str>(), is_bad = false
    for at, piece in pieces {
      is_first = pieces[..at].all(before => is_white(before) or before == "\u{200b}")
      is_minus = piece == "-"
        and (is_first or is_white(pieces[at - 1]))
        and pieces.get(at + 1) is some(next)
        and not is_white(next)
      if not is_minus {
        plain.push(if piece == "-" { "?" } else { piece })
      }

      if is_minus and not (is_first and kind is :exclusion) { is_bad = true }
    }

    for name_rule in NameRule.all {
      reading = reading_of(kind, pieces, name_rule)
      if is_bad {
        expect reading is :refused(message) and message.contains("minus")
      } else {
        expect reading == reading_of(kind, plain, name_rule)
      }
    }
  }
}

test "a minus is skipped if it begins an exclusion, and is refused anywhere else" {
  alphabet: [Str] = ["-", "a", " ", "\u{a0}", "\u{200b}", "[", "]", `"`]
  size = each(1..=6)
  for number in 0..alphabet.size.pow(size) {
    expect_minus_rule(
      List.filled_by(size, at => alphabet[number / alphabet.size.pow(at) % alphabet.size])
    )
  }
}
