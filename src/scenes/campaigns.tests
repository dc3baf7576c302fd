// Campaigns' names, and renaming a campaign.
import server/scenarios { read_file_bytes, run_command }
import ./machine { output, refusal, shop, with_index }

test "campaigns whose names differ only at the end are kept apart" with scenarios {
  with_index(() => {
    name = "N".repeat(each(1, 5000, 70_000))
    input = "keyword\t{name}a\tsocks\nkeyword\t{name}b\tsocks\nexclusion\t{name}a\twool\n"
    expect output("add ads --no-refile", input) == "added 3\n"
    expect output("search ads wool socks")
      == "blocked\t{name}a\tsocks\twool\nmatch\t{name}b\tsocks\n"
  })
}

const seasons = """
  keyword\tAutumn\tred shoes
  keyword\tAutumn\t[red shoes]
  exclusion\tAutumn\t"for free"
  keyword\tAutumn Sale\tshoes
  keyword\tautumn\tautumn
  keyword\tWinter\t"snow boots"\u{200e}
  exclusion\tWinter\tused
  keyword\tRun\trunning
  exclusion\tRun\t\u{200b} \u{200e}[running shoes]

  """

test "a campaign is renamed, or folded into another, and the rest stay as they are" with scenarios {
  with_index(() => {
    expect output("add ads --no-refile", seasons) == "added 9\n"
    expect output("rename ads Autumn ' Shoes '") == "renamed 3\n"
    expect output("rename ads Autumn Spring") == "renamed 0\n"
    sale = "match\tAutumn Sale\tshoes\n"
    for (phrase, answer) in [
      ("red shoes", "{sale}match\tShoes\tred shoes\nmatch\tShoes\t[red shoes]\n"),
      (
        "red autumn shoes for free",
        "{sale}blocked\tShoes\tred shoes\t\"for free\"\nmatch\tautumn\tautumn\n",
      ),
      ("snow boots for free", "match\tWinter\t\"snow boots\"\n"),
      ("running shoes", "{sale}blocked\tRun\trunning\t[running shoes]\n"),
      ("running shoes for flat feet", "{sale}match\tRun\trunning\n"),
    ] {
      expect output("search-lines ads", phrase) == "{answer}\n"
    }

    expect output("rename ads '\u{3000}Winter ' Shoes") == "renamed 2\n"
    for (phrase, answer) in [
      ("snow boots", "match\tShoes\t\"snow boots\"\n"),
      ("boots for snow", ""),
      ("snow boots for free", "blocked\tShoes\t\"snow boots\"\t\"for free\"\n"),
      ("used red shoes", "{sale}blocked\tShoes\tred shoes\tused\n"),
    ] {
      expect output("search-lines ads", phrase) == "{answer}\n"
    }
  })
}

test "a rename changes nothing if there are no sets, or the names are the same" with scenarios {
  with_index(() => {
    expect output("rename ads Shoes Boots") == "renamed 0\n"
    _ = output("add ads shop.tsv")
    before = read_file_bytes("ads/pages")
    for names in ["Shoes Shoes", "'Shoes ' ' Shoes'", "shoes Shoes", "Shoe Boots", "hoes Boots"] {
      expect output("rename ads {names}") == "renamed 0\n"
    }

    expect read_file_bytes("ads/pages") == before
  })
}

test "a rename refuses a name that a line couldn't have" with scenarios {
  with_index(() => {
    _ = output("add ads shop.tsv")
    before = read_file_bytes("ads/pages")
    problem = "the campaign is blank or has a control character"
    for name in ["", " ", "\u{a0}", "a\tb", "a\nb", "a\u{1b}", "\u{200e}a"] {
      expect run_command("rename ads Shoes '{name}'") == refusal(2, "NEW: {problem}")
      expect run_command("rename ads '{name}' Shoes") == refusal(2, "OLD: {problem}")
      expect run_command("rename typo '{name}' '{name}'") == refusal(2, "OLD: {problem}")
    }

    expect read_file_bytes("ads/pages") == before
  })
}

test "a rename takes any name that a line could have" with scenarios {
  with_index(() => {
    _ = output("add ads shop.tsv")
    name = each("shoes", "--sale", "[Été] \"27\"", "Sale ❤\u{fe0f}", "N".repeat(70_000))
    expect output("rename ads -- Shoes '{name}'") == "renamed 3\n"
    expect output("remove ads", shop.replace("Shoes", name)) == "removed 4\n"
  })
}

test "a name with a pasted invisible character isn't a second campaign" with scenarios {
  with_index(() => {
    _ = output("add ads", "keyword\tShoes\tred shoes")
    name = each("Shoes\u{200b}", "\u{200b}")
    problem = "the campaign has an invisible character"
    expect run_command("add ads", input: "exclusion\tShoes\tused\nexclusion\t{name}\tfree")
      == refusal(1, "line 2: {problem}")
    expect run_command("rename ads Shoes '{name}'") == refusal(2, "NEW: {problem}")
    expect output("list ads") == "keyword\tShoes\tred shoes\n"
  })
}

test "a rename leaves any re-filing for later" with scenarios {
  with_index(() => {
    _ = output("add ads", "keyword\tA\tred shoes\nkeyword\tB\tshoes red\nexclusion\tB\tred shoes")
    _ = output("add ads", "keyword\tA\thats\nkeyword\tB\thats")
    expect output("rename ads A B") == "renamed 2\n"
    expect output("stats ads") == "keywords 2\nexclusions 1\ndrift 1\nrefiling no\n"
  })
}
