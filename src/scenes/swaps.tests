// Another index is put in the place of one that a command is using.
import file_details
import io
import sim
import server/scenarios {
  CommandResult, becomes_true, main_host, remove_file, run_command, start_command,
}
import ./index_files { Files, files_in, make_index, put_files }
import ./machine { output, refusal, with_index }
import ./rehearsals { Command, Rehearsal, changes, rehearse, write_hats }

// The ways to put the incoming index in the place of the outgoing one.
type Swap = move | relink | relink_and_remove | remove_and_init | empty_and_init

// Runs a test with indexes in `outgoing` and `incoming`, and the link `live` leading to the first.
// It gets a rehearsal of the command on each.
fn with_two_indexes(command: Command, incoming_was_killed: Bool, scene: fn(Rehearsal, Rehearsal)) {
  with_index(() => {
    make_index("outgoing", was_killed: true)
    make_index("incoming", incoming_was_killed)
    main_host().run_function(() => file_details.make_symlink("outgoing", "live"))
    write_hats()
    scene(rehearse(command, "outgoing"), rehearse(command, "incoming"))
  })
}

// Afterward `live` leads to the incoming index. The outgoing one is in `retired`, unless it was
// removed.
fn swap_folders(how: Swap) {
  main_host().run_function(() => match how {
    :move => {
      io.rename("outgoing", "retired")
      io.rename("incoming", "outgoing")
    }
    :relink | :relink_and_remove => {
      io.remove("live")
      file_details.make_symlink("incoming", "live")
      if how is :relink { io.rename("outgoing", "retired") } else { io.remove_tree("outgoing") }
    }
    :remove_and_init => io.remove_tree("outgoing")
    :empty_and_init => for name in io.list_names("outgoing") { io.remove("outgoing/{name}") }
  })

  if how is :remove_and_init | :empty_and_init {
    // A commit that was under way may leave its journal in the emptied folder.
    first_try = run_command("init outgoing")
    if how is :empty_and_init and files_in("outgoing").journal is not none {
      expect first_try == refusal(3, "the index is damaged: there's a journal but no pages")
      remove_file("outgoing/journal")
      _ = output("init outgoing")
    } else {
      expect first_try == CommandResult {}
    }

    put_files("outgoing", files_in("incoming"))
  }
}

// Swaps the folders just before that one of the command's file operations.
fn run_with_swap(command: Command, how: Swap, operation: Int) -> CommandResult {
  sim.pause_at_file_operation(
    operation,
    5s,
    () => run_command(command.on("live")),
    _ => swap_folders(how),
  ).0
}

fn live_files() -> Files {
  files_in(if files_in("incoming").pages is none { "outgoing" } else { "incoming" })
}

test "whenever its folder is swapped, a change goes whole into one index or fails" with scenarios {
  set_time_limit(120s)
  (command, how) = (each(changes), each(Swap.all))
  with_two_indexes(command, incoming_was_killed: true, (outgoing, incoming) => {
    result = run_with_swap(command, how, each(1..=outgoing.operation_count))
    (retired, live) = (files_in("retired"), live_files())
    if how is :move | :relink {
      expect result.exit_code == 0
      expect (retired, live) == (outgoing.after, incoming.before)
        or (retired, live) == (outgoing.before, incoming.after)
    } else {
      expect result.exit_code is 0 | 2
      expect live == incoming.before or (live == incoming.after and result.exit_code == 0)
    }
  })
}

test "a change that's killed after a swap leaves the new index alone" with scenarios {
  set_time_limit(120s)
  command = each(changes)
  with_two_indexes(command, incoming_was_killed: true, (outgoing, incoming) => {
    before = output("search-lines outgoing", "red blue hats shoes")
    put_files("outgoing", outgoing.before)
    operation = outgoing.operation_count / each(2, 4)
    _ = simulate(only: [:crash], () => run_with_swap(command, :move, operation))

    folder = if files_in("retired").pages is none { "outgoing" } else { "retired" }
    expect live_files() == incoming.before and output("check {folder}") == "ok\n"
    answer = output("search-lines {folder}", "red blue hats shoes")
    expect answer == before or answer == output("search-lines outgoing-twin", "red blue hats shoes")
  })
}

test "whenever its folder is swapped, an answer comes from one index" with scenarios {
  set_time_limit(120s)
  command = each(Command { name: "search", rest: "red shoes" }, Command { name: "list" })
  how = each(Swap.all)
  with_two_indexes(command, incoming_was_killed: each(false, true), (outgoing, incoming) => {
    result = run_with_swap(command, how, each(1..=outgoing.operation_count))
    expect result == CommandResult { stdout: outgoing.stdout }
      or result == CommandResult { stdout: incoming.stdout }
      // `init` waits for a search that's applying a journal, which then finds the folder empty.
      or (how is :empty_and_init
        and command.name == "search"
        and result == refusal(2, "there's no index in live (`init` creates one)"))
  })
}

test "search-lines follows a swap between phrases" with scenarios {
  search = Command { name: "search", rest: "red" }
  with_two_indexes(search, incoming_was_killed: false, (outgoing, incoming) => {
    searcher = start_command("search-lines live")
    searcher.type_text("red\n")
    expect becomes_true(1s, () => searcher.stdout() == "{outgoing.stdout}\n")
    swap_folders(each(Swap.all))
    searcher.type_text("red\n")
    searcher.close_input()
    expect searcher.wait_for_exit(1s) == 0
    expect searcher.stdout() == "{outgoing.stdout}\n{incoming.stdout}\n"
  })
}
