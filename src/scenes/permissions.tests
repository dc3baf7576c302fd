// Who may use an index's files, and what a user who may only read them gets.
import file_details
import io
import sim
import server/scenarios { main_host, remove_file }
import ./index_files { files_in, make_index }
import ./machine { output, with_index }
import ./rehearsals { changes, rehearse, write_hats }

data Permissions { mode: Int, user: Int, group: Int }

fn permissions_of(path: Path) -> Permissions {
  found = file_details.metadata(path, follow: false) else panic("it's missing")
  Permissions { mode: found.mode, user: found.user, group: found.group }
}

// A file that isn't in use yet may be open to fewer users than the pages.
fn expect_permissions(wanted: Permissions) {
  main_host().run_function(
    () => for name in io.list_names("ads") {
      found = permissions_of("ads/{name}")
      expect found.mode & ~wanted.mode == 0
        and (found.group == wanted.group or found.mode & 0o70 == 0)
      if name is "pages" | "journal" { expect found == wanted }
    }
  )
}

// What's on the disk before a file operation is what a kill there would leave.
test "at every moment of a change, its files go by the pages' permissions" with scenarios {
  set_time_limit(120s)
  command = each(changes)
  wanted = Permissions { mode: each(0o600, 0o640, 0o644, 0o666), user: 0, group: 50 }
  with_index(() => {
    make_index("ads", was_killed: false)
    write_hats()
    remove_file("ads/queue")
    operation = each(1..=rehearse(command, "ads").operation_count)
    main_host().run_function(() => {
      file_details.chown("ads/pages", wanted.user, wanted.group)
      file_details.chmod("ads/pages", wanted.mode)
    })

    umask = if wanted.mode < 0o644 { 0 } else { 0o077 }
    main_host().edit_disk(disk => disk.default_umask = umask)
    _ = sim.pause_at_file_operation(
      operation,
      5s,
      () => output(command.on("ads")),
      _ => { expect_permissions(wanted) },
    )

    expect main_host().run_function(() => permissions_of("ads/queue")) == wanted
  })
}

test "a user who may not write gets the right answer from a journal, which stays" with scenarios {
  with_index(() => {
    make_index("shop", was_killed: true)
    before = files_in("shop")
    (pages_mode, folder_mode) = each((0o444, 0o555), (0o444, 0o111), (0o444, 0o755), (0o644, 0o555))
    main_host().run_function(() => {
      file_details.chmod("shop/pages", pages_mode)
      file_details.chmod("shop", folder_mode)
    })

    answer = "match\tHats\tred\nmatch\tshop\tred\n"
    expect output("search shop red") == answer
      and output("search-lines shop", "red") == "{answer}\n"
    expect files_in("shop").journal == before.journal
  })
}
