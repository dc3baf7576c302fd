// How punctuation splits the words of sets and phrases, and what a minus means.
import server/scenarios { run_command }
import ./machine { output, refusal, with_index }

const punctuated = """
  keyword\tShoes\tred shoes
  keyword\tShoes\tShoes, red!
  exclusion\tShoes\t(free)
  keyword\tMen\tmen’s boots
  keyword\tMen\tboots size 10.5
  exclusion\tMen\t5
  keyword\tBooks\tC++ book
  keyword\tBooks\tc book
  keyword\tPhones\tAT&T phone
  keyword\tTops\t+blue +t-shirt

  """

test "punctuation doesn't get a phrase past an exclusion" with scenarios {
  with_index(() => {
    _ = output("add ads", "keyword\tShoes\tred shoes\nexclusion\tShoes\t{each("free", "(free)")}")
    for phrase in [
      "free, red shoes",
      "red shoes (FREE)",
      "ｆｒｅｅ red shoes",
      "free\u{200b}red shoes",
      "fr\u{ad}ee red shoes",
      "red shoes free-shipping",
      "red shoes free™",
    ] {
      expect output("search-lines ads", phrase) == "blocked\tShoes\tred shoes\tfree\n\n"
    }
  })
}

test "punctuation separates a phrase's words, unless it's part of one" with scenarios {
  with_index(() => {
    _ = output("add ads --no-refile", punctuated)
    for (phrase, answer) in [
      ("red shoes?", "match\tShoes\tred shoes\n"),
      ("[red shoes]", "match\tShoes\tred shoes\n"),
      ("carefree red shoes❤\u{fe0f}", "match\tShoes\tred shoes\n"),
      ("?!", ""),
      ("men's boots", "match\tMen\tboots men's\n"),
      ("'MEN’S' boots.", "match\tMen\tboots men's\n"),
      ("men boots", ""),
      ("boots, size 10.5.", "match\tMen\t10.5 boots size\n"),
      ("boots size 5.10", ""),
      ("men's boots no.5", "blocked\tMen\tboots men's\t5\n"),
      ("book: c++?", "match\tBooks\tbook c++\n"),
      ("c+book", "match\tBooks\tbook c\n"),
      ("c# book", ""),
      ("at&t phone", "match\tPhones\tat&t phone\n"),
      ("at & t phone", ""),
      ("blue T shirt", "match\tTops\tblue shirt t\n"),
    ] {
      expect output("search-lines ads", phrase) == "{answer}\n"
    }
  })
}

test "a set is the same however it's punctuated, and punctuation alone isn't one" with scenarios {
  with_index(() => {
    expect output("add ads --no-refile", punctuated) == "added 9\n"
    expect run_command("add ads", input: "keyword\tSale\tsocks\nkeyword\tSale\t?! +\n")
      == refusal(1, "line 2: there are no words")
    expect output(
      "remove ads --no-refile",
      "keyword\tTops\tT/shirt (blue)\nkeyword\tBooks\tc# book",
    ) == "removed 1\n"
    expect output("add ads --no-refile", output("list ads")) == "added 0\n"
    expect output("remove ads --no-refile", output("list ads")) == "removed 8\n"
  })
}

test "a minus in a keyword stops the whole change" with scenarios {
  with_index(() => {
    input = "keyword\tBoots\tboots\nkeyword\tBoots\tboots -kids\n"
    expect run_command(each("add ads", "remove ads"), input: input)
      == refusal(1, "line 2: a minus can only begin an exclusion's words")
    expect output("list ads") == ""
  })
}

const with_minuses = """
  keyword\tShoes\tred shoes
  keyword\tShoes\tshoes
  exclusion\tShoes\t-[red shoes]
  exclusion\tShoes\t-free
  exclusion\tShoes\t -"for kids"
  keyword\tSale ❤\u{fe0f}\tt-shirt - blue
  keyword\tTeam 👩\u{200d}💻\tlaptop

  """

test "a minus that begins an exclusion doesn't hide its marks" with scenarios {
  with_index(() => {
    expect output("add ads --no-refile", with_minuses) == "added 7\n"
    input = "exclusion\tShoes\u{200b}\tfree\nexclusion\tShoes\t\"for kids\"\n"
    expect output("remove ads --no-refile", input) == "removed 1\n"
    for (phrase, answer) in [
      ("red shoes", "blocked\tShoes\tred shoes\t[red shoes]\nblocked\tShoes\tshoes\t[red shoes]\n"),
      ("big red shoes", "match\tShoes\tred shoes\nmatch\tShoes\tshoes\n"),
      ("shoes -free", "blocked\tShoes\tshoes\tfree\n"),
      ("used shoes for kids", "match\tShoes\tshoes\n"),
      ("kids boots", ""),
      (
        "blue t-shirt, laptop",
        "match\tSale ❤\u{fe0f}\tblue shirt t\nmatch\tTeam 👩\u{200d}💻\tlaptop\n",
      ),
    ] {
      expect output("search-lines ads", phrase) == "{answer}\n"
    }
  })
}
