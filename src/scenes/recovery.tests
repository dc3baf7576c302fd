// What a kill, a power cut or a failing disk leaves, and how the next command deals with it.
import sim
import server/scenarios { check_all_or_nothing, power_loss, run_command }
import ./comparing { expect_agreement, expect_rarest_first }
import ./drifted_index { fold_campaigns, more_sets, reads, with_drifted_index }
import ./index_files { files_in, make_index }
import ./machine { output, with_index, with_machine }
import ./small_sets { small_phrases }

test "a kill, a power cut or a failing disk leaves all of a change or none" with scenarios {
  with_drifted_index(:under_way, _ => {
    check_all_or_nothing(each("add ads more", "remove ads fewer --no-refile"), reads: reads)
  })
}

test "a kill, a power cut or a failing disk leaves all of a rename or none" with scenarios {
  with_drifted_index(:under_way, _ => check_all_or_nothing(fold_campaigns, reads: reads))
}

test "whatever fails during re-filing, the answers stay the same" with scenarios {
  with_drifted_index(:due, _ => check_all_or_nothing("refile ads --batch-size 9", reads: reads))
}

test "whatever fails, there's a whole index or none" with scenarios {
  with_machine(() => check_all_or_nothing("init ads", reads: ["check ads"]))
}

test "a change that was reported is kept, even if re-filing then fails" with scenarios {
  with_drifted_index(:due, before => {
    var model = copy before
    _ = model.add(more_sets)
    result = simulate(() => run_command("add ads more"))
    power_loss()
    if result.stdout.starts_with("added") { expect_agreement(model, small_phrases()) }

    _ = output("add ads more")
    _ = output("refile ads")
    expect_agreement(model, small_phrases())
    expect_rarest_first(model)
  })
}

test "the first search after a kill finishes the change, so that no other reads its journal"
    with scenarios {
  with_index(() => {
    make_index("shop", was_killed: true)
    expect output("search shop red") == "match\tHats\tred\nmatch\tshop\tred\n"
    expect files_in("shop").journal is none and output("check shop") == "ok\n"
  })
}

test "whatever fails as a search applies a journal, the change is kept" with scenarios {
  with_index(() => {
    make_index("shop", was_killed: true)
    listed = output("list shop")
    result = simulate(() => run_command("search shop red"))
    power_loss()
    expect result.stdout == output("search shop red")
      or (result.exit_code != 0 and result.stdout == "")
    expect output("list shop") == listed and output("check shop") == "ok\n"
  })
}

// Returns how many file operations it takes to answer a phrase, and the answer.
fn cost_of_search(is_by_lines: Bool) -> (Int, Text) {
  start = sim.file_operations()
  answer = if is_by_lines {
    output("search-lines ads", "a b c")
  } else {
    output("search ads a b c")
  }

  (sim.file_operations() - start, answer)
}

test "however a change ends, the second search costs no more than any later one" with scenarios {
  set_time_limit(120s)
  command = each("add ads more", "remove ads fewer", fold_campaigns, "refile ads --batch-size 9")
  is_by_lines = each(false, true)
  with_drifted_index(:due, _ => {
    // Any power cut comes before the first search. A later one could bring a journal back.
    if each(false, true) {
      _ = simulate(() => run_command(command))
      power_loss()
    } else {
      _ = simulate(except: [:power_loss], () => run_command(command))
    }

    (_, first_answer) = cost_of_search(is_by_lines)
    (cost, answer) = cost_of_search(is_by_lines)
    expect output("add ads --no-refile") == "added 0\n"
    expect answer == first_answer and (cost, answer) == cost_of_search(is_by_lines)
  })
}
