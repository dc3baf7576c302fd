// Compares a plain list with an index whose tree has at least three levels.
import server/scenarios { power_loss, read_file_bytes, run_command }
import ./comparing {
  add_to_both, expect_agreement, expect_rarest_first, has_same_sets, input_of, remove_from_both,
  rename_in_both,
}
import ./machine { is_midway, output, with_index }
import ./plain_list { PlainList }
import ./random_sets { RandomSets }

// Reads the level of the root, whose page number is in the header.
fn tree_height() -> Int {
  file = read_file_bytes("ads/pages") else panic("there are no pages")
  root = file.le_i64(28) else panic("there's no header")
  Int(file[root * 4096 + 14]) + 1
}

// Makes the counts drift, and stops a round of re-filing about a third of the way through.
fn stop_midway(edit model: PlainList, edit draws: RandomSets) {
  for _ in 0..2 {
    draws.change_fashion()
    add_to_both(edit model, draws.pick(model, 0, 70))
  }

  expect output("refile ads --batch-size 45 --max-batches 1").ends_with("unfinished\n")
  expect tree_height() >= 3
}

fn finish_refiling(model: PlainList, edit draws: RandomSets) {
  _ = output("refile ads --batch-size 60")
  expect_agreement(model, draws.phrases(model, 6))
  expect_rarest_first(model)
}

test "a large index agrees with a plain list, as it's changed halfway through a round" (seed: u64)
    with scenarios {
  set_time_limit(120s)
  with_index(() => {
    var model = PlainList.new(), draws = RandomSets.new(seed)
    stop_midway(edit model, edit draws)
    for _ in 0..2 {
      expect is_midway()
      add_to_both(edit model, draws.pick(model, 15, 15))
      remove_from_both(edit model, draws.pick(model, 15, 5))
      rename_in_both(edit model, draws.pick_campaign(), draws.pick_campaign())
      expect_agreement(model, draws.phrases(model, 6))

      // A word is forgotten, and then comes back with another rank.
      with_word = draws.pick_by_word(model)
      remove_from_both(edit model, with_word)
      add_to_both(edit model, with_word[..with_word.size / 2])
      _ = output("refile ads --batch-size {1 + draws.below(25)} --max-batches 1")
      expect_agreement(model, draws.phrases(model, 6))
    }

    finish_refiling(model, edit draws)
  })
}

table Interrupted | arguments: Str {
  add             | "add ads --no-refile"
  remove          | "remove ads --no-refile"
  rename          | "rename ads 0 Spring"
  refile          | "refile ads --batch-size 25 --max-batches 2"
}

test "whatever fails halfway through a round, a large index has all of a change or none"
    with scenarios {
  set_time_limit(120s)
  command = each(Interrupted.all)
  with_index(() => {
    var model = PlainList.new(), draws = RandomSets.new(1)
    stop_midway(edit model, edit draws)
    picked = draws.pick(model, 6, 6)
    var after = copy model
    match command {
      :add => _ = after.add(picked)
      :remove => _ = after.remove(picked)
      :rename => _ = after.rename("0", "Spring")
      :refile => {}
    }

    result = simulate(() => run_command(command.arguments, input: input_of(picked)))
    power_loss()
    if result.exit_code == 0 or not has_same_sets(model) { model = after }

    expect_agreement(model, draws.phrases(model, 6))
    finish_refiling(model, edit draws)
  })
}
