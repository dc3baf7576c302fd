// The plain commands, run by the real main on a simulated machine. Each other subject has a file in
// src/scenes/.
import server/scenarios { CommandResult, read_file_bytes, remove_file, run_command, write_file }
import ./scenes/machine { output, red_things, refusal, with_index }

test "sets are added, listed and removed" with scenarios {
  with_index(() => {
    expect output("add ads shop.tsv") == "added 4\n"
    expect output("add ads", "\nkeyword\tShoes\tSHOES Red\r\n") == "added 0\n"
    expect output("init ads") == ""
    expect output("stats ads") == "keywords 3\nexclusions 1\ndrift 0\nrefiling no\n"
    expect output("list ads") == """
      exclusion\tShoes\tcheap
      keyword\tOutlet\tcheap shoes
      keyword\tShoes\tred shoes
      keyword\tShoes\tshoes

      """

    expect output("remove ads", "keyword\tShoes\tcheap\nkeyword\tOutlet\tshoes") == "removed 0\n"
    expect output("remove ads", output("list ads")) == "removed 4\n"
    expect output("list ads") == ""
  })
}

test "a search lists the matching keywords, and the blocked ones" with scenarios {
  with_index(() => {
    _ = output("add ads shop.tsv")
    expect output("search ads Shoes that are RED shoes")
      == "match\tShoes\tred shoes\nmatch\tShoes\tshoes\n"
    expect output("search ads cheap shoes")
      == "match\tOutlet\tcheap shoes\nblocked\tShoes\tshoes\tcheap\n"
    expect output("search ads cheap red") == ""
  })
}

test "an exclusion blocks only if all of its words appear" with scenarios {
  with_index(() => {
    _ = output("add ads", "keyword\tA\tused\nexclusion\tA\tused cars\nexclusion\tA\tused vans")
    expect output("search ads used") == "match\tA\tused\n"
    expect output("search ads vans used") == "blocked\tA\tused\tused vans\n"
    expect output("search ads vans used cars") == "blocked\tA\tused\tcars used\n"
  })
}

test "a bad line's number counts all of the lines that were answered before it" with scenarios {
  with_index(() => {
    input = concat(["{"hats ".repeat(100)}\n".repeat(400), [u8(0xff)]])
    expect run_command("search-lines ads", input: input)
      == CommandResult { ..refusal(1, "line 401: it isn't UTF-8"), stdout: "\n".repeat(400) }
  })
}

test "each line is answered, up to one that isn't UTF-8" with scenarios {
  with_index(() => {
    _ = output("add ads shop.tsv")
    expect output("search-lines ads", "shoes\n\nhats\nshoes")
      == "match\tShoes\tshoes\n\n\n\nmatch\tShoes\tshoes\n\n"
    expect run_command("search-lines ads", input: concat(["shoes\n", [u8(0xff)], "\nshoes\n"]))
      == CommandResult { ..refusal(1, "line 2: it isn't UTF-8"), stdout: "match\tShoes\tshoes\n\n" }
  })
}

test "a change that makes the counts drift re-files the affected sets" with scenarios {
  with_index(() => {
    _ = output("add ads shop.tsv")
    expect output("add ads", red_things) == "added 3\nmoved 1\n"
    expect output("list ads").contains("shoes red")
    expect output("remove ads", red_things) == "removed 3\nmoved 1\n"
    expect output("list ads").contains("red shoes")
  })
}

test "re-filing can stop after a batch, and go on later" with scenarios {
  with_index(() => {
    _ = output("add ads shop.tsv")
    _ = output("add ads --no-refile", red_things)
    before = output("search ads red shoes")
    expect output("refile ads --batch-size 2 --max-batches 1") == "moved 0\nunfinished\n"
    expect output("stats ads").contains("refiling yes")
    expect output("refile ads --batch-size 2") == "moved 1\n"
    expect output("list ads").contains("shoes red") and output("stats ads").contains("refiling no")
    expect output("search ads red shoes") == before
    expect output("refile ads") == "moved 0\n"
  })
}

test "a file with CR LF and no last line ending is loaded, and then drifts and is re-filed"
    with scenarios {
  with_index(() => {
    write_file(
      "shop.tsv",
      "keyword\tShoes\tred shoes\r\n\r\nkeyword\tShoes\tshoes\r\n"
        + "keyword\tOutlet\tshoes cheap\r\nexclusion\tShoes\tcheap",
    )
    expect output("add ads shop.tsv") == "added 4\n"

    hats = "keyword\tHats\tred hats\nkeyword\tHats\tred caps\nkeyword\tHats\t[red]\n"
    expect output("add ads", hats) == "added 3\nmoved 1\n"
    expect output("list ads") == """
      keyword\tHats\tcaps red
      exclusion\tShoes\tcheap
      keyword\tOutlet\tcheap shoes
      keyword\tHats\thats red
      keyword\tHats\t[red]
      keyword\tShoes\tshoes
      keyword\tShoes\tshoes red

      """

    expect output("remove ads --no-refile", hats) == "removed 3\n"
    expect output("refile ads --batch-size 2 --max-batches 1") == "moved 0\nunfinished\n"
    expect output("stats ads") == "keywords 3\nexclusions 1\ndrift 0\nrefiling yes\n"
    expect output("search ads -- -cheap red shoes") == """
      match\tOutlet\tcheap shoes
      blocked\tShoes\tred shoes\tcheap
      blocked\tShoes\tshoes\tcheap

      """
  })
}

test "a bad line stops the whole change" with scenarios {
  with_index(() => {
    expect run_command("add ads", input: "keyword\tShoes\tshoes\n\nexclusion\tShoes\t\n")
      == refusal(1, "line 3: there are no words")
    expect output("list ads") == ""
  })
}

test "a missing index or file is reported" with scenarios {
  with_index(() => {
    expect run_command(each("add typo shop.tsv", "rename typo A B", "rename typo A A"))
      == refusal(2, "there's no index in typo (`init` creates one)")
    expect run_command("add ads typo.tsv") == refusal(2, `"typo.tsv": no such file or folder`)
  })
}

test "an index works without its queue, which the next change makes again" with scenarios {
  with_index(() => {
    remove_file("ads/queue")
    expect output("search ads shoes") == "" and read_file_bytes("ads/queue") is none
    expect output("add ads shop.tsv") == "added 4\n" and read_file_bytes("ads/queue") is not none
  })
}

test "a bad line is reported ahead of a missing index" with scenarios {
  with_index(() => {
    expect run_command("add typo", input: "keyword\tShoes\t?")
      == refusal(1, "line 1: there are no words")
  })
}
