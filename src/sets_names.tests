test "a new name may have only the invisible characters that emoji and scripts need" {
  allowed = [(0x180b, 0x180f), (0x200c, 0x200d), (0xfe00, 0xfe0f), (0xe0020, 0xe01ef)]
  each_invisible(
    c => for name in ["{c}ab", "a{c}b", "ab{c}", "{c}", "{c}\u{3000}\u{200d}"] {
      if c.is_unsafe_to_print() {
        for name_rule in NameRule.all { expect parse_campaign(name, name_rule) fails :bad_campaign }
        continue
      }

      expect parse_campaign(" {name} ", :stored_name) == name
      if not allowed.any(((first, last)) => first <= Int(c) <= last) {
        expect parse_campaign(name, :new_name) fails :invisible_in_name
      } else if name.contains("a") {
        expect parse_campaign(" {name} ", :new_name) == name
      } else {
        expect parse_campaign(name, :new_name) fails :bad_campaign
      }
    }
  )
}
