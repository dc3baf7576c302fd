// Several commands use one index at the same time.
import server/scenarios { check_concurrent, start_command }
import ./comparing { expect_agreement }
import ./drifted_index { fewer_sets, fold_campaigns, more_sets, reads, with_drifted_index }
import ./index_files { make_index }
import ./machine { with_index }
import ./small_sets { small_phrases }

table Concurrent | arguments: Str {
  add            | "add ads more --no-refile"
  remove         | "remove ads fewer --no-refile"
  search         | "search ads a ab b c"
}

test "two commands at once act as if one ran after the other" (
  first: Concurrent,
  second: Concurrent,
) with scenarios {
  with_drifted_index(
    :under_way,
    _ => check_concurrent(first.arguments, second.arguments, reads: reads),
  )
}

test "a rename and another command at once act as if one ran after the other" with scenarios {
  set_time_limit(120s)
  other = each(Concurrent.all.map(command => Text(command.arguments)) + ["rename ads S T"])
  (first, second) = each((fold_campaigns, other), (other, fold_campaigns))
  with_drifted_index(:under_way, _ => check_concurrent(first, second, reads: reads))
}

test "a search at any point in re-filing gives the same answer" with scenarios {
  set_time_limit(120s)
  with_drifted_index(:due, _ => {
    check_concurrent("refile ads --batch-size 9", "search ads a ab b c", reads: reads)
  })
}

test "nothing is lost when changes and several re-filers run together" with scenarios {
  with_drifted_index(:due, before => {
    commands = [
      "refile ads --batch-size 2",
      "add ads more",
      "refile ads --batch-size 3",
      "remove ads fewer",
    ]
    simulate(only: [], () => {
      for process in commands.map(command => start_command(command)) {
        expect process.wait_for_exit(1m) == 0
      }
    })

    var model = copy before
    _ = model.remove(fewer_sets)
    _ = model.add(more_sets)
    expect_agreement(model, small_phrases())
  })
}

test "searches and a change can all come upon the same journal" with scenarios {
  set_time_limit(120s)
  with_index(() => {
    make_index("shop", was_killed: true)
    other = each("search shop red", "remove shop shop.tsv --no-refile")
    check_concurrent("search shop red shoes", other, reads: ["list shop", "check shop"])
  })
}
