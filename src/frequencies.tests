test "the rarest word goes first, and ties go by their bytes" {
  ranks = Map.of_pairs([("shoes", 9), ("red", 2), ("blue", 2), ("suede", 1)])
  expect rarest_first(["shoes", "red", "suede", "blue"], word => ranks[word])
    == ["suede", "blue", "red", "shoes"]
}

test "a word drifts once its count has doubled or halved" {
  drifts = [0, 1, 5, 6, 10, 19, 20].map(count => Usage { count, rank: 10, old_rank: 10 }.drift())
  expect drifts == [0, 9, 5, 0, 0, 0, 10]
}
