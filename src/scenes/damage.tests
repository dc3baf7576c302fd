// The index's file holds something that kwindex can't have written.
import server/scenarios { CommandResult, read_file_bytes, run_command, write_file }
import ./drifted_index { with_drifted_index }
import ./machine { output, refusal, with_index, with_machine }
import ./small_sets { all_words }

test "init doesn't take some other file for an index" with scenarios {
  with_machine(() => {
    write_file("site/pages", "Home, About")
    expect run_command("init site") == refusal(3, "the index is damaged: page 0 is missing")
  })
}

test "a damaged index is reported" with scenarios {
  with_index(() => {
    _ = output("add ads shop.tsv")
    expect output("check ads") == "ok\n"
    var file = read_file_bytes("ads/pages") else panic("there are no pages")
    file[5000] ^= 1
    write_file("ads/pages", file)
    command =
      each("check ads", "list ads", "search ads shoes", "add ads shop.tsv", "rename ads A B")
    expect run_command(command) == refusal(3, "the index is damaged: page 1 has a wrong checksum")
  })
}

test "a damaged byte gives an error or the right answer" (position: u32, bit: u8, is_cut: Bool)
    with scenarios {
  with_drifted_index(:under_way, model => {
    var file = read_file_bytes("ads/pages") else panic("there are no pages")
    offset = Int(position) * 1021 % file.size  // Small positions reach every page too.
    if is_cut { file.truncate(offset) } else { file[offset] ^= 1 << (bit % 8) }
    write_file("ads/pages", file)

    search = run_command("search ads a ab b c")
    expect search == CommandResult { stdout: model.answer(all_words) }
      or (search.exit_code == 3 and search.stdout == "")
    expect run_command("check ads").exit_code == 3
  })
}
