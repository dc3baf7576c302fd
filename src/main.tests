// These tests run the real main on a simulated machine.
import server/scenarios { CommandResult, read_file_bytes, remove_file, run_command }
import ./scenes/machine { output, red_things, refusal, shop, with_index }

test "sets are added, listed and removed" with scenarios {
  with_index(() => {
    expect output("add ads shop.tsv") == "added 4\n"
    expect output("add ads", "\nkeyword\tShoes\tSHOES Red\r\n") == "added 0\n"
    expect output("init ads") == ""
    expect output("stats ads") == "keywords 3\nexclusions 1\ndrift 0\nrefiling no\n"
    expect output("list ads") == """
      exclusion\tShoes\tcheap
      keyword\tOutlet\tcheap shoes
      keyword\tShoes\tred shoes
      keyword\tShoes\tshoes

      """

    expect output("remove ads", "keyword\tShoes\tcheap\nkeyword\tOutlet\tshoes") == "removed 0\n"
    expect output("remove ads", output("list ads")) == "removed 4\n"
    expect output("list ads") == ""
  })
}

test "a search lists the matching keywords, and the blocked ones" with scenarios {
  with_index(() => {
    _ = output("add ads shop.tsv")
    expect output("search ads Shoes that are RED shoes")
      == "match\tShoes\tred shoes\nmatch\tShoes\tshoes\n"
    expect output("search ads cheap shoes")
      == "match\tOutlet\tcheap shoes\nblocked\tShoes\tshoes\tcheap\n"
    expect output("search ads cheap red") == ""
  })
}

test "an exclusion blocks only if all of its words appear" with scenarios {
  with_index(() => {
    _ = output("add ads", "keyword\tA\tused\nexclusion\tA\tused cars\nexclusion\tA\tused vans")
    expect output("search ads used") == "match\tA\tused\n"
    expect output("search ads vans used") == "blocked\tA\tused\tused vans\n"
    expect output("search ads vans used cars") == "blocked\tA\tused\tcars used\n"
  })
}

test "campaigns whose names differ only at the end are kept apart" with scenarios {
  with_index(() => {
    name = "N".repeat(each(1, 5000, 70_000))
    input = "keyword\t{name}a\tsocks\nkeyword\t{name}b\tsocks\nexclusion\t{name}a\twool\n"
    expect output("add ads --no-refile", input) == "added 3\n"
    expect output("search ads wool socks")
      == "blocked\t{name}a\tsocks\twool\nmatch\t{name}b\tsocks\n"
  })
}

const punctuated = """
  keyword\tShoes\tred shoes
  keyword\tShoes\tShoes, red!
  exclusion\tShoes\t(free)
  keyword\tMen\tmen’s boots
  keyword\tMen\tboots size 10.5
  exclusion\tMen\t5
  keyword\tBooks\tC++ book
  keyword\tBooks\tc book
  keyword\tPhones\tAT&T phone
  keyword\tTops\t+blue +t-shirt

  """

test "punctuation doesn't get a phrase past an exclusion" with scenarios {
  with_index(() => {
    _ = output("add ads", "keyword\tShoes\tred shoes\nexclusion\tShoes\t{each("free", "(free)")}")
    for phrase in [
      "free, red shoes",
      "red shoes (FREE)",
      "ｆｒｅｅ red shoes",
      "free\u{200b}red shoes",
      "fr\u{ad}ee red shoes",
      "red shoes free-shipping",
      "red shoes free™",
    ] {
      expect output("search-lines ads", phrase) == "blocked\tShoes\tred shoes\tfree\n\n"
    }
  })
}

test "punctuation separates a phrase's words, unless it's part of one" with scenarios {
  with_index(() => {
    _ = output("add ads --no-refile", punctuated)
    for (phrase, answer) in [
      ("red shoes?", "match\tShoes\tred shoes\n"),
      ("[red shoes]", "match\tShoes\tred shoes\n"),
      ("carefree red shoes❤\u{fe0f}", "match\tShoes\tred shoes\n"),
      ("?!", ""),
      ("men's boots", "match\tMen\tboots men's\n"),
      ("'MEN’S' boots.", "match\tMen\tboots men's\n"),
      ("men boots", ""),
      ("boots, size 10.5.", "match\tMen\t10.5 boots size\n"),
      ("boots size 5.10", ""),
      ("men's boots no.5", "blocked\tMen\tboots men's\t5\n"),
      ("book: c++?", "match\tBooks\tbook c++\n"),
      ("c+book", "match\tBooks\tbook c\n"),
      ("c# book", ""),
      ("at&t phone", "match\tPhones\tat&t phone\n"),
      ("at & t phone", ""),
      ("blue T shirt", "match\tTops\tblue shirt t\n"),
    ] {
      expect output("search-lines ads", phrase) == "{answer}\n"
    }
  })
}

test "a set is the same however it's punctuated, and punctuation alone isn't one" with scenarios {
  with_index(() => {
    expect output("add ads --no-refile", punctuated) == "added 9\n"
    expect run_command("add ads", input: "keyword\tSale\tsocks\nkeyword\tSale\t?! +\n")
      == refusal(1, "line 2: there are no words")
    expect output(
      "remove ads --no-refile",
      "keyword\tTops\tT/shirt (blue)\nkeyword\tBooks\tc# book",
    ) == "removed 1\n"
    expect output("add ads --no-refile", output("list ads")) == "added 0\n"
    expect output("remove ads --no-refile", output("list ads")) == "removed 8\n"
  })
}

test "a bad line's number counts all of the lines that were answered before it" with scenarios {
  with_index(() => {
    input = concat(["{"hats ".repeat(100)}\n".repeat(400), [u8(0xff)]])
    expect run_command("search-lines ads", input: input)
      == CommandResult { ..refusal(1, "line 401: it isn't UTF-8"), stdout: "\n".repeat(400) }
  })
}

test "each line is answered, up to one that isn't UTF-8" with scenarios {
  with_index(() => {
    _ = output("add ads shop.tsv")
    expect output("search-lines ads", "shoes\n\nhats\nshoes")
      == "match\tShoes\tshoes\n\n\n\nmatch\tShoes\tshoes\n\n"
    expect run_command("search-lines ads", input: concat(["shoes\n", [u8(0xff)], "\nshoes\n"]))
      == CommandResult { ..refusal(1, "line 2: it isn't UTF-8"), stdout: "match\tShoes\tshoes\n\n" }
  })
}

test "a change that makes the counts drift re-files the affected sets" with scenarios {
  with_index(() => {
    _ = output("add ads shop.tsv")
    expect output("add ads", red_things) == "added 3\nmoved 1\n"
    expect output("list ads").contains("shoes red")
    expect output("remove ads", red_things) == "removed 3\nmoved 1\n"
    expect output("list ads").contains("red shoes")
  })
}

test "re-filing can stop after a batch, and go on later" with scenarios {
  with_index(() => {
    _ = output("add ads shop.tsv")
    _ = output("add ads --no-refile", red_things)
    before = output("search ads red shoes")
    expect output("refile ads --batch-size 2 --max-batches 1") == "moved 0\nunfinished\n"
    expect output("stats ads").contains("refiling yes")
    expect output("refile ads --batch-size 2") == "moved 1\n"
    expect output("list ads").contains("shoes red") and output("stats ads").contains("refiling no")
    expect output("search ads red shoes") == before
    expect output("refile ads") == "moved 0\n"
  })
}

test "a bad line stops the whole change" with scenarios {
  with_index(() => {
    expect run_command("add ads", input: "keyword\tShoes\tshoes\n\nexclusion\tShoes\t\n")
      == refusal(1, "line 3: there are no words")
    expect output("list ads") == ""
  })
}

test "a mark with no partner stops the whole change" with scenarios {
  with_index(() => {
    input = "keyword\tSale\t[socks]\nkeyword\tSale\t[wool socks\n"
    problem = "the words begin with the mark of a match type, and don't end with its partner"
    expect run_command(each("add ads", "remove ads"), input: input)
      == refusal(1, "line 2: {problem}")
    expect output("list ads") == ""
    expect output("add ads", "keyword\tSale\tsocks\nexclusion\tShoes\t[red shoes]\n") == "added 2\n"
  })
}

test "a minus in a keyword stops the whole change" with scenarios {
  with_index(() => {
    input = "keyword\tBoots\tboots\nkeyword\tBoots\tboots -kids\n"
    expect run_command(each("add ads", "remove ads"), input: input)
      == refusal(1, "line 2: a minus can only begin an exclusion's words")
    expect output("list ads") == ""
  })
}

const with_minuses = """
  keyword\tShoes\tred shoes
  keyword\tShoes\tshoes
  exclusion\tShoes\t-[red shoes]
  exclusion\tShoes\t-free
  exclusion\tShoes\t -"for kids"
  keyword\tSale ❤\u{fe0f}\tt-shirt - blue
  keyword\tTeam 👩\u{200d}💻\tlaptop

  """

test "a minus that begins an exclusion doesn't hide its marks" with scenarios {
  with_index(() => {
    expect output("add ads --no-refile", with_minuses) == "added 7\n"
    input = "exclusion\tShoes\u{200b}\tfree\nexclusion\tShoes\t\"for kids\"\n"
    expect output("remove ads --no-refile", input) == "removed 1\n"
    for (phrase, answer) in [
      ("red shoes", "blocked\tShoes\tred shoes\t[red shoes]\nblocked\tShoes\tshoes\t[red shoes]\n"),
      ("big red shoes", "match\tShoes\tred shoes\nmatch\tShoes\tshoes\n"),
      ("shoes -free", "blocked\tShoes\tshoes\tfree\n"),
      ("used shoes for kids", "match\tShoes\tshoes\n"),
      ("kids boots", ""),
      (
        "blue t-shirt, laptop",
        "match\tSale ❤\u{fe0f}\tblue shirt t\nmatch\tTeam 👩\u{200d}💻\tlaptop\n",
      ),
    ] {
      expect output("search-lines ads", phrase) == "{answer}\n"
    }
  })
}

const mixed_types = """
  keyword\tShoes\t[red shoes]
  keyword\tShoes\t"red shoes"
  keyword\tShoes\tred shoes
  keyword\tShoes\t[shoes red]
  keyword\tShoes\t [ Red,  SHOES ]\u{20}
  keyword\tShoes\t“red shoes”
  exclusion\tShoes\t"for free"
  exclusion\tShoes\tused
  keyword\tWide\tshoes
  exclusion\tWide\t[red shoes]
  keyword\tFly\tlondon paris
  exclusion\tFly\t"paris to london"
  keyword\tTrips\t"Bora Bora hotels"
  keyword\tScreens\tmonitor 27"

  """

test "each keyword and exclusion matches by its own type" with scenarios {
  with_index(() => {
    expect output("add ads --no-refile", mixed_types) == "added 12\n"
    (broad, quoted) = ("Shoes\tred shoes", "Shoes\t\"red shoes\"")
    wide = "Wide\tshoes"
    for (phrase, answer) in [
      (
        "Red, shoes!",
        "match\t{broad}\nmatch\t{quoted}\nmatch\tShoes\t[red shoes]\n"
          + "blocked\t{wide}\t[red shoes]\n",
      ),
      (`"shoes red"`, "match\t{broad}\nmatch\tShoes\t[shoes red]\nmatch\t{wide}\n"),
      ("red suede shoes", "match\t{broad}\nmatch\t{wide}\n"),
      ("red shoes red shoes", "match\t{broad}\nmatch\t{quoted}\nmatch\t{wide}\n"),
      (
        "red shoes for free",
        "blocked\t{broad}\t\"for free\"\nblocked\t{quoted}\t\"for free\"\nmatch\t{wide}\n",
      ),
      ("free red shoes for kids", "match\t{broad}\nmatch\t{quoted}\nmatch\t{wide}\n"),
      (
        "for free: used red shoes",
        "blocked\t{broad}\tused\nblocked\t{quoted}\tused\nmatch\t{wide}\n",
      ),
      ("flights london to paris", "match\tFly\tlondon paris\n"),
      ("flights paris-to-london", "blocked\tFly\tlondon paris\t\"paris to london\"\n"),
      ("bora hotels", ""),
      ("bora bora bora hotels", "match\tTrips\t\"bora bora hotels\"\n"),
      ("tabora bora hotels bora", ""),
      ("27 inch monitor", "match\tScreens\t27 monitor\n"),
      ("socks", ""),
    ] {
      expect output("search-lines ads", phrase) == "{answer}\n"
    }
  })
}

test "a set is removed only by a line with its type, order and repeats" with scenarios {
  with_index(() => {
    _ = output("add ads --no-refile", mixed_types)
    near_misses = """
      keyword\tShoes\t"RED shoes"
      keyword\tShoes\t"shoes red"
      keyword\tShoes\t[red red shoes]
      exclusion\tWide\tred shoes
      keyword\tWide\t"shoes"
      keyword\tShoes\tshoes red
      """

    expect output("remove ads --no-refile", near_misses) == "removed 2\n"
    expect output("search ads red shoes")
      == "match\tShoes\t[red shoes]\nblocked\tWide\tshoes\t[red shoes]\n"

    kept = "exclusion\tFly\t\"paris to london\"\n"
    expect output("remove ads --no-refile", mixed_types.replace(kept, "")) == "removed 9\n"
    expect output("list ads") == kept
  })
}

test "marked sets are counted and checked, and listed as lines that give them again"
    with scenarios {
  with_index(() => {
    _ = output("add ads", mixed_types)
    expect output("stats ads") == "keywords 8\nexclusions 4\ndrift 0\nrefiling no\n"
    expect output("check ads") == "ok\n"
    expect output("add ads", output("list ads")) == "added 0\n"
    expect output("remove ads", output("list ads")) == "removed 12\n"
  })
}

// With the marks, "a a#" would come before "a", since a space is below a quote.
test "an answer goes by type and then word by word, and so does its choice of exclusion"
    with scenarios {
  with_index(() => {
    shown: List<Text> = ["b", `"a"`, `"a a#"`, `"a#"`, `"b"`, "[a a# b]"]
    for kind in ["keyword", "exclusion"] {
      _ = output("add ads", shown.reversed().map(words => "{kind}\tA\t{words}\n").join(""))
    }

    for first in shown {
      expect output("search-lines ads", "a a# b")
        == "{shown.map(words => "blocked\tA\t{words}\t{first}\n").join("")}\n"
      _ = output("remove ads", "exclusion\tA\t{first}")
    }
  })
}

const seasons = """
  keyword\tAutumn\tred shoes
  keyword\tAutumn\t[red shoes]
  exclusion\tAutumn\t"for free"
  keyword\tAutumn Sale\tshoes
  keyword\tautumn\tautumn
  keyword\tWinter\t"snow boots"\u{200e}
  exclusion\tWinter\tused
  keyword\tRun\trunning
  exclusion\tRun\t\u{200b} \u{200e}[running shoes]

  """

test "a campaign is renamed, or folded into another, and the rest stay as they are" with scenarios {
  with_index(() => {
    expect output("add ads --no-refile", seasons) == "added 9\n"
    expect output("rename ads Autumn ' Shoes '") == "renamed 3\n"
    expect output("rename ads Autumn Spring") == "renamed 0\n"
    sale = "match\tAutumn Sale\tshoes\n"
    for (phrase, answer) in [
      ("red shoes", "{sale}match\tShoes\tred shoes\nmatch\tShoes\t[red shoes]\n"),
      (
        "red autumn shoes for free",
        "{sale}blocked\tShoes\tred shoes\t\"for free\"\nmatch\tautumn\tautumn\n",
      ),
      ("snow boots for free", "match\tWinter\t\"snow boots\"\n"),
      ("running shoes", "{sale}blocked\tRun\trunning\t[running shoes]\n"),
      ("running shoes for flat feet", "{sale}match\tRun\trunning\n"),
    ] {
      expect output("search-lines ads", phrase) == "{answer}\n"
    }

    expect output("rename ads '\u{3000}Winter ' Shoes") == "renamed 2\n"
    for (phrase, answer) in [
      ("snow boots", "match\tShoes\t\"snow boots\"\n"),
      ("boots for snow", ""),
      ("snow boots for free", "blocked\tShoes\t\"snow boots\"\t\"for free\"\n"),
      ("used red shoes", "{sale}blocked\tShoes\tred shoes\tused\n"),
    ] {
      expect output("search-lines ads", phrase) == "{answer}\n"
    }
  })
}

test "a rename changes nothing if there are no sets, or the names are the same" with scenarios {
  with_index(() => {
    expect output("rename ads Shoes Boots") == "renamed 0\n"
    _ = output("add ads shop.tsv")
    before = read_file_bytes("ads/pages")
    for names in ["Shoes Shoes", "'Shoes ' ' Shoes'", "shoes Shoes", "Shoe Boots", "hoes Boots"] {
      expect output("rename ads {names}") == "renamed 0\n"
    }

    expect read_file_bytes("ads/pages") == before
  })
}

test "a rename refuses a name that a line couldn't have" with scenarios {
  with_index(() => {
    _ = output("add ads shop.tsv")
    before = read_file_bytes("ads/pages")
    problem = "the campaign is blank or has a control character"
    for name in ["", " ", "\u{a0}", "a\tb", "a\nb", "a\u{1b}", "\u{200e}a"] {
      expect run_command("rename ads Shoes '{name}'") == refusal(2, "NEW: {problem}")
      expect run_command("rename ads '{name}' Shoes") == refusal(2, "OLD: {problem}")
      expect run_command("rename typo '{name}' '{name}'") == refusal(2, "OLD: {problem}")
    }

    expect read_file_bytes("ads/pages") == before
  })
}

test "a rename takes any name that a line could have" with scenarios {
  with_index(() => {
    _ = output("add ads shop.tsv")
    name = each("shoes", "--sale", "[Été] \"27\"", "Sale ❤\u{fe0f}", "N".repeat(70_000))
    expect output("rename ads -- Shoes '{name}'") == "renamed 3\n"
    expect output("remove ads", shop.replace("Shoes", name)) == "removed 4\n"
  })
}

test "a name with a pasted invisible character isn't a second campaign" with scenarios {
  with_index(() => {
    _ = output("add ads", "keyword\tShoes\tred shoes")
    name = each("Shoes\u{200b}", "\u{200b}")
    problem = "the campaign has an invisible character"
    expect run_command("add ads", input: "exclusion\tShoes\tused\nexclusion\t{name}\tfree")
      == refusal(1, "line 2: {problem}")
    expect run_command("rename ads Shoes '{name}'") == refusal(2, "NEW: {problem}")
    expect output("list ads") == "keyword\tShoes\tred shoes\n"
  })
}

test "a rename leaves any re-filing for later" with scenarios {
  with_index(() => {
    _ = output("add ads", "keyword\tA\tred shoes\nkeyword\tB\tshoes red\nexclusion\tB\tred shoes")
    _ = output("add ads", "keyword\tA\thats\nkeyword\tB\thats")
    expect output("rename ads A B") == "renamed 2\n"
    expect output("stats ads") == "keywords 2\nexclusions 1\ndrift 1\nrefiling no\n"
  })
}

test "a missing index or file is reported" with scenarios {
  with_index(() => {
    expect run_command(each("add typo shop.tsv", "rename typo A B", "rename typo A A"))
      == refusal(2, "there's no index in typo (`init` creates one)")
    expect run_command("add ads typo.tsv") == refusal(2, `"typo.tsv": no such file or folder`)
  })
}

test "an index works without its queue, which the next change makes again" with scenarios {
  with_index(() => {
    remove_file("ads/queue")
    expect output("search ads shoes") == "" and read_file_bytes("ads/queue") is none
    expect output("add ads shop.tsv") == "added 4\n" and read_file_bytes("ads/queue") is not none
  })
}

test "a bad line is reported ahead of a missing index" with scenarios {
  with_index(() => {
    expect run_command("add typo", input: "keyword\tShoes\t?")
      == refusal(1, "line 1: there are no words")
  })
}
