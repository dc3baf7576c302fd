test "the rarest word goes first, and ties go by their bytes" {
  ranks = Map.of_pairs([("shoes", 9), ("red", 2), ("blue", 2), ("suede", 1)])
  expect rarest_first(["shoes", "red", "suede", "blue"], word => ranks[word])
    == ["suede", "blue", "red", "shoes"]
}
