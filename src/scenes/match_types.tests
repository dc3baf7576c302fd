// Broad, quoted and exact sets.
import server/scenarios { run_command }
import ./machine { output, refusal, with_index }

const mixed_types = """
  keyword\tShoes\t[red shoes]
  keyword\tShoes\t"red shoes"
  keyword\tShoes\tred shoes
  keyword\tShoes\t[shoes red]
  keyword\tShoes\t [ Red,  SHOES ]\u{20}
  keyword\tShoes\t“red shoes”
  exclusion\tShoes\t"for free"
  exclusion\tShoes\tused
  keyword\tWide\tshoes
  exclusion\tWide\t[red shoes]
  keyword\tFly\tlondon paris
  exclusion\tFly\t"paris to london"
  keyword\tTrips\t"Bora Bora hotels"
  keyword\tScreens\tmonitor 27"

  """

test "each keyword and exclusion matches by its own type" with scenarios {
  with_index(() => {
    expect output("add ads --no-refile", mixed_types) == "added 12\n"
    (broad, quoted) = ("Shoes\tred shoes", "Shoes\t\"red shoes\"")
    wide = "Wide\tshoes"
    for (phrase, answer) in [
      (
        "Red, shoes!",
        "match\t{broad}\nmatch\t{quoted}\nmatch\tShoes\t[red shoes]\n"
          + "blocked\t{wide}\t[red shoes]\n",
      ),
      (`"shoes red"`, "match\t{broad}\nmatch\tShoes\t[shoes red]\nmatch\t{wide}\n"),
      ("red suede shoes", "match\t{broad}\nmatch\t{wide}\n"),
      ("red shoes red shoes", "match\t{broad}\nmatch\t{quoted}\nmatch\t{wide}\n"),
      (
        "red shoes for free",
        "blocked\t{broad}\t\"for free\"\nblocked\t{quoted}\t\"for free\"\nmatch\t{wide}\n",
      ),
      ("free red shoes for kids", "match\t{broad}\nmatch\t{quoted}\nmatch\t{wide}\n"),
      (
        "for free: used red shoes",
        "blocked\t{broad}\tused\nblocked\t{quoted}\tused\nmatch\t{wide}\n",
      ),
      ("flights london to paris", "match\tFly\tlondon paris\n"),
      ("flights paris-to-london", "blocked\tFly\tlondon paris\t\"paris to london\"\n"),
      ("bora hotels", ""),
      ("bora bora bora hotels", "match\tTrips\t\"bora bora hotels\"\n"),
      ("tabora bora hotels bora", ""),
      ("27 inch monitor", "match\tScreens\t27 monitor\n"),
      ("socks", ""),
    ] {
      expect output("search-lines ads", phrase) == "{answer}\n"
    }
  })
}

test "a set is removed only by a line with its type, order and repeats" with scenarios {
  with_index(() => {
    _ = output("add ads --no-refile", mixed_types)
    near_misses = """
      keyword\tShoes\t"RED shoes"
      keyword\tShoes\t"shoes red"
      keyword\tShoes\t[red red shoes]
      exclusion\tWide\tred shoes
      keyword\tWide\t"shoes"
      keyword\tShoes\tshoes red
      """

    expect output("remove ads --no-refile", near_misses) == "removed 2\n"
    expect output("search ads red shoes")
      == "match\tShoes\t[red shoes]\nblocked\tWide\tshoes\t[red shoes]\n"

    kept = "exclusion\tFly\t\"paris to london\"\n"
    expect output("remove ads --no-refile", mixed_types.replace(kept, "")) == "removed 9\n"
    expect output("list ads") == kept
  })
}

test "marked sets are counted and checked, and listed as lines that give them again"
    with scenarios {
  with_index(() => {
    _ = output("add ads", mixed_types)
    expect output("stats ads") == "keywords 8\nexclusions 4\ndrift 0\nrefiling no\n"
    expect output("check ads") == "ok\n"
    expect output("add ads", output("list ads")) == "added 0\n"
    expect output("remove ads", output("list ads")) == "removed 12\n"
  })
}

// With the marks, "a a#" would come before "a", since a space is below a quote.
test "an answer goes by type and then word by word, and so does its choice of exclusion"
    with scenarios {
  with_index(() => {
    shown: List<Text> = ["b", `"a"`, `"a a#"`, `"a#"`, `"b"`, "[a a# b]"]
    for kind in ["keyword", "exclusion"] {
      _ = output("add ads", shown.reversed().map(words => "{kind}\tA\t{words}\n").join(""))
    }

    for first in shown {
      expect output("search-lines ads", "a a# b")
        == "{shown.map(words => "blocked\tA\t{words}\t{first}\n").join("")}\n"
      _ = output("remove ads", "exclusion\tA\t{first}")
    }
  })
}

test "a mark with no partner stops the whole change" with scenarios {
  with_index(() => {
    input = "keyword\tSale\t[socks]\nkeyword\tSale\t[wool socks\n"
    problem = "the words begin with the mark of a match type, and don't end with its partner"
    expect run_command(each("add ads", "remove ads"), input: input)
      == refusal(1, "line 2: {problem}")
    expect output("list ads") == ""
    expect output("add ads", "keyword\tSale\tsocks\nexclusion\tShoes\t[red shoes]\n") == "added 2\n"
  })
}
