// kwindex: the command that drives the index.
//
// A command reads its input before it opens the index, and prints after it has closed it. So a slow
// pipe never holds up another run, and one run's output can be piped into another.
import cli
import io
import system
import unicode
import ./homes { Home, NoIndex, Removed }
import ./index { BatchSize, SetList }
import ./journals { NotInGroup }
import ./pages { Damaged }
import ./refiling
import ./sets { NameRule }
import ./store { OldIndex }
import ./tree
import ./trie
import ./verdicts
import ./words { Phrase }

// Pages are overwritten or cut off only by the two functions that have claims about the journal.
claim never uses io.File.write_at except [pages.open_to_write, pages.PageFile.commit]
claim never uses io.File.resize except [pages.open_to_write]

// Nothing but applying the journal removes it, and nothing but `create` and a commit saves a file.
claim never uses io.Folder.remove except [journals.Journal.apply, journals.remove_drafts]
claim never uses io.Folder.save except [pages.create]
claim never uses io.Folder.save_with except [pages.create]
claim never uses io.Folder.stage_with except [pages.PageFile.commit]
claim never uses io.Folder.rename except [pages.PageFile.commit]

// No file is changed by its path, which may have come to lead to another index.
claim never uses io.open_to_write
claim never uses io.remove
claim never uses io.rename
claim never uses io.save
claim never uses io.save_with
claim never uses io.Folder.open_to_edit except [homes.find, pages.create]

// The tree is changed only by the functions that have claims about which sets they touch.
claim never uses pages.PageFile.commit except [tree.Tree.commit]

claim never uses tree.Tree.commit except [
  index.Index.add,
  index.Index.remove,
  index.Index.rename,
  index.Index.start_refiling,
  index.Index.refile_batch,
]

// Both kinds of search get their answers from the function that has a claim about them.
claim never uses verdicts.answer except [answer_for]

// Once a run of phrases has this much to print, it lets other runs have the index.
const answer_bytes_per_turn = 4 << 20

// Keeps keywords and exclusions in a folder, and finds the ones that a phrase contains.
//
// A line of FILE or standard input is `keyword` or `exclusion`, a campaign and some words, with
// tabs between the three. A phrase has to have "quoted words" together and in order, and has to be
// just the [exact words]. Other words match in any order.
type Command =
  | init(folder: cli.File)                           // create an empty index
  | add(folder: cli.File, file: cli.File?, Edit)     // store keywords and exclusions
  | remove(folder: cli.File, file: cli.File?, Edit)  // remove keywords and exclusions
  // give the campaign OLD's keywords and exclusions to NEW
  | rename(folder: cli.File, old: Text, new: Text)
  | search(folder: cli.File, words: Words)  // print a phrase's matching and blocked keywords
  // do that for each line, with a blank line after
  | search_lines(folder: cli.File, file: cli.File?)
  | refile(folder: cli.File, Refile)  // put every set on its rarest-first path
  | list(folder: cli.File)            // print every set, with its words as they're filed
  | stats(folder: cli.File)           // print the index's totals
  | check(folder: cli.File)           // read the whole index, and report any damage

type Words = List<Text> where it.size > 0

data Edit {
  no_refile: Bool,  // leave any re-filing for later
}

data Refile {
  batch_size: BatchSize = refiling.default_batch_size,  // how many sets a batch looks at
  max_batches: BatchCount?,                             // stop after this many batches
}

type BatchCount = Int where it >= 1

Command is cli.Cli

data BadLine { number: Int, problem: sets.Problem }
data BadName { operand: Text, problem: sets.Problem }

pub fn main() -> u8 {
  command = cli.read<Command>("kwindex") catch e { return cli.report(e) }
  run(command) catch failure {
    return match failure {
      BadLine(line) => report(1, "line {line.number}: {line.problem.message}")
      BadName(name) => report(2, "{name.operand}: {name.problem.message}")
      NoIndex(missing) => report(2, "there's no index in {missing.folder} (`init` creates one)")
      Removed(gone) => report(2, "the index in {gone.folder} was removed while it was in use")
      OldIndex(found) => report(
        2,
        "{found.folder} was made by an older kwindex, so `list` it and load it into a new index",
      )
      NotInGroup(denied) => report(2, "only a member of its group can change {denied.file}")
      io.Error(error) => report(2, "{error}")
      Damaged(damage) => report(3, "the index is damaged: {damage.what}")
    }
  }

  0
}

fn report(exit_code: u8, message: Str) -> u8 {
  io.report(exit_code, "kwindex: {system.unquoted_line(message)}")
}

fn run(command: Command) {
  // Only `list` accepts an old index, and only to read it.
  claim before store.Store.of_either_format(file) {
    command is :list(_) and file.home.access is :reading
  }

  // No set is stored under a name that's blank, or has an invisible character that isn't allowed.
  claim before SetList.push(_, set) {
    command is :remove(_, _, _) or sets.is_fit_to_store(set.campaign)
  }

  claim before index.Index.rename(_, _, to) { sets.is_fit_to_store(to) }

  // A command finds at most one index to change, and does any re-filing in that same one. But
  // `search-lines` follows a swap, and may apply a journal in each index that it comes to.
  claim command is :search_lines(_, _) or homes.find(_, :writing).calls.size <= 1

  match command {
    :init(folder) => index.create(folder.path())
    :add(folder, file, options) => change_sets(:add, folder.path(), file?.path(), options)
    :remove(folder, file, options) => change_sets(:remove, folder.path(), file?.path(), options)
    :rename(folder, from, to) => rename(folder.path(), from, to)
    :search(folder, phrase) => search(folder.path(), phrase.join(" "))
    :search_lines(folder, file) => search_lines(folder.path(), file?.path())
    :refile(folder, options) => refile(folder.path(), options)
    :list(folder) => print(listing(folder.path()))
    :stats(folder) => print(stats(folder.path()))
    :check(folder) => check(folder.path())
  }
}

fn print(text: Str) { io.with_stdout(write => write(text)) }

table SetChange | name_rule: NameRule | past_tense: Str {
  add           | :new_name           | "added"
  remove        | :stored_name        | "removed"
}

fn change_sets(change: SetChange, folder: Path, file: Path?, options: Edit) {
  // Nothing is printed until the index has made the change.
  claim before print(_) {
    match change {
      :add => index.Index.add returned _
      :remove => index.Index.remove returned _
    }
  }

  given = read_sets(folder, file, change.name_rule)
  home = homes.find(folder, :writing)
  count = match change {
    :add => index.open_to_change(home).add(given)
    :remove => index.open_to_change(home).remove(given)
  }

  print("{change.past_tense} {count}\n")
  refile_if_drifted(home, options)
}

fn read_sets(folder: Path, file: Path?, name_rule: NameRule) -> SetList {
  // Each set that's read goes into the list.
  claim after sets.parse(_, _) returned set { SetList.push(_, set) called }

  var given = SetList.new(), number = 0
  io.reader_or_stdin(file).each_line(line => {
    number += 1
    if line.trim().is_empty() { return }
    set = sets.parse(line, name_rule) catch problem {
      refuse_if_old(folder)
      fail BadLine { number, problem }
    }

    given.push(set)
  })

  given
}

// Bad input is reported ahead of any trouble with the index, unless that's old: the input may have
// been fine for it, and mending it wouldn't help.
fn refuse_if_old(folder: Path) {
  _ = index.open_to_read(folder) catch failure {
    if failure is OldIndex(found) { fail found }
    return
  }
}

fn refile_if_drifted(home: Home, options: Edit) {
  if options.no_refile { return }
  progress = refiling.run(home, refiling.Plan { only_if_drifted: true })
  if progress.moved > 0 { print("moved {progress.moved}\n") }
}

fn rename(folder: Path, typed_old: Str, typed_new: Str) {
  claim before print(text) {
    any index.Index.rename(_, _, _) returned count { text == "renamed {count}\n" }
  }

  // Both names go by the rule for a line's campaign.
  claim before index.Index.rename(_, from, to) {
    from == unicode.trim(typed_old)
      and sets.is_campaign(from, :stored_name)
      and to == unicode.trim(typed_new)
      and sets.is_campaign(to, :new_name)
  }

  from = read_campaign(folder, "OLD", typed_old, :stored_name)
  to = read_campaign(folder, "NEW", typed_new, :new_name)
  count = index.open_to_change(homes.find(folder, :writing)).rename(from, to)
  print("renamed {count}\n")
}

// An argument's bytes that aren't UTF-8 arrive as escapes, which are refused as control characters.
fn read_campaign(folder: Path, operand: Str, argument: Str, name_rule: NameRule) -> Text {
  sets.parse_campaign(argument, name_rule) catch problem {
    refuse_if_old(folder)
    fail BadName { operand, problem }
  }
}

fn search(folder: Path, argument: Str) {
  // It prints the answer for the whole of its argument, and nothing else.
  claim before answer_for(_, asked) { asked.bytes == system.raw_name_bytes(argument) }
  claim if succeeds {
    any answer_for(_, _) returned text { io.printed() == text.bytes }
  }

  claim before print(text) { answer_for returned text }

  phrase = system.raw_name_bytes(argument).into_text() else {
    refuse_if_old(folder)
    fail not_utf8(1)
  }

  var opened = index.open_to_search(folder)
  text = answer_for(edit opened, phrase)
  _ = take opened
  print(text)
}

fn answer_for(edit opened: index.Index, phrase: Str) -> Text {
  // The answer is for all that the search found, and the search is for this phrase's words.
  claim if succeeds {
    any trie.search(_, asked) returned found {
      asked.words == words.set_of(phrase)
        and asked.sequence == words.sequence_of(phrase)
        and any verdicts.answer(matches) returned text { matches == found and text == result }
    }
  }

  verdicts.answer(opened.search(Phrase.of(phrase)))
}

// Answers the lines that have arrived, and closes the index before it waits for more.
fn search_lines(folder: Path, file: Path?) {
  _ = index.open_to_search(folder)  // A missing index is an error even if there are no lines.
  var input = io.reader_or_stdin(file), line_count = 0
  while input.read_line() is some(first) {
    var lines: List<List<u8>> = [first]
    while input.buffered().has('\n') and input.read_line() is some(line) { lines.push(line) }

    valid_count = lines.find_where(line => line.utf8() is none) else lines.size
    print_answers(folder, lines[..valid_count].filter_map(line => line.utf8()))
    if valid_count < lines.size { fail not_utf8(line_count + valid_count + 1) }
    line_count += lines.size
  }
}

fn print_answers(folder: Path, phrases: [Str]) {
  var done: Size = 0
  while done < phrases.size {
    var opened = index.open_to_search(folder), text = ""
    while done < phrases.size and text.size < answer_bytes_per_turn {
      text.add("{answer_for(edit opened, phrases[done])}\n")
      done += 1
    }

    _ = take opened
    print(text)
  }
}

fn not_utf8(number: Int) -> BadLine { BadLine { number, problem: :not_utf8 } }

fn refile(folder: Path, options: Refile) {
  plan = refiling.Plan { batch_size: options.batch_size, max_batches: options.max_batches }
  progress = refiling.run(homes.find(folder, :writing), plan)
  print("moved {progress.moved}\n{if progress.is_finished { "" } else { "unfinished\n" }}")
}

fn listing(folder: Path) -> Text {
  var text = ""
  index.open_to_list(folder).each_set(set => text.add("{set.line()}\n"))
  text
}

fn stats(folder: Path) -> Text {
  opened = index.open_to_read(folder)
  """
    keywords {opened.state.keywords}
    exclusions {opened.state.exclusions}
    drift {opened.state.drift}
    refiling {if opened.is_refiling() { "yes" } else { "no" }}

    """
}

fn check(folder: Path) {
  index.open_to_read(folder).check()
  print("ok\n")
}
