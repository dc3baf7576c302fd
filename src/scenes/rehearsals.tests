// Tries a command on a copy of an index, so that a test knows what it does when it's left alone.
import sim
import server/scenarios { write_file }
import ./index_files { Files, files_in, put_files }
import ./machine { output }

// A command line with its folder left out.
pub data Command { name: Text, rest: Text = "" }

pub fn Command.on(self, folder: Str) -> Text { "{@name} {folder} {@rest}" }

// These are for an index from `make_index`, once `write_hats` has been called.
pub const changes = [
  Command { name: "add", rest: "hats" },
  Command { name: "remove", rest: "hats" },
  Command { name: "rename", rest: "Shoes Boots" },
  Command { name: "refile", rest: "--batch-size 6" },
]

pub fn write_hats() {
  write_file("hats", "keyword\tHats\tred hats\nkeyword\tHats\tblue hats\n")
}

// An index, and what the command does to its copy, which is left in FOLDER-twin.
pub data Rehearsal { before: Files, after: Files, stdout: Text, operation_count: Int }

pub fn rehearse(command: Command, folder: Str) -> Rehearsal {
  (before, twin) = (files_in(folder), "{folder}-twin")
  _ = output("init {twin}")
  put_files(twin, before)
  start = sim.file_operations()
  stdout = output(command.on(twin))
  Rehearsal {
    operation_count: sim.file_operations() - start,
    before,
    after: files_in(twin),
    stdout,
  }
}
