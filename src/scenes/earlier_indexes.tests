// Indexes that an earlier kwindex made. An *old* one is from before the rule for punctuation.
import codec
import server/scenarios { main_host, read_file_bytes, run_command, write_file }
import ../homes
import ../index
import ../sets
import ./index_files { journal_of }
import ./machine { is_midway, output, refusal, shop, with_index }

// The pages below have their final zeros left off.
fn page_from_hex(hex: Str) -> List<u8> {
  var page = codec.from_hex(hex) else panic("it isn't hex")
  page.grow_to(4096, 0)
  page
}

// The last kwindex before the rule for punctuation wrote these pages.
const old_empty_header = "f0fa623f6b77696e6465783101"
const old_header = "c0d6ad2b6b77696e646578310200000000000000000000000000000001"

const old_leaf = "2454b6ba00000000000000008d00000001230d84a27bb98523c029e1020100e00014735b72656420"
  + "73686f65735d20096b53686f657300010d667265652c20097853686f657300010d73686f657320096b53686f6573"
  + "000005775b7265640a83bc3245e485fb0101010105667265652c0a83bc3245e485fb010101010573686f65730a83"
  + "bc3245e485fb01010106015d0a83bc3245e485fb010101"

// Runs a test with an old index in `old`. If `was_killed`, its sets are still in a journal.
fn with_old_index(was_killed: Bool, scene: fn()) {
  with_index(() => {
    (header, leaf) = (page_from_hex(old_header), page_from_hex(old_leaf))
    write_file(
      "old/pages",
      if was_killed { page_from_hex(old_empty_header) } else { header + leaf },
    )
    if was_killed { write_file("old/journal", journal_of(header, leaf)) }
    scene()
  })
}

test "an old index is listed as before, and can be loaded into a new one" with scenarios {
  with_old_index(each(false, true), () => {
    listed = output("list old")
    expect listed == "keyword\tShoes\t[red shoes]\nexclusion\tShoes\tfree,\nkeyword\tShoes\tshoes\n"
    expect output("add ads", listed.replace("[red shoes]", "red shoes")) == "added 3\n"
    expect output("search ads free shoes") == "blocked\tShoes\tshoes\tfree\n"
  })
}

test "every other command refuses an old index, and leaves it as it was" with scenarios {
  with_old_index(each(false, true), () => {
    before = (read_file_bytes("old/pages"), read_file_bytes("old/journal"))
    message = "old was made by an older kwindex, so `list` it and load it into a new index"
    for command in ["init", "add", "remove", "search-lines", "refile", "stats", "check"] {
      for input in ["", shop, "keyword\tShoes\t[red shoes]", "keyword\tShoes\t[red shoes"] {
        expect run_command("{command} old", input: input) == refusal(2, message)
      }
    }

    for names in ["Shoes Boots", "Shoes Shoes", "Hats Caps", "Shoes ' '", "'' Shoes"] {
      expect run_command("rename old {names}") == refusal(2, message)
    }

    expect run_command("search old free, shoes") == refusal(2, message)
    expect (read_file_bytes("old/pages"), read_file_bytes("old/journal")) == before
  })
}

// The last kwindex before match types wrote these halfway through a round. The second leaf is from
// one batch later, which moved `red shoes` but not yet the exclusion `red used shoes`.
const broad_header = "eb30fcfc6b77696e646578320200000000000000000000000000000001"

const broad_leaf =
  "c3a13fd100000000000000000b01000001231f84a27bb98523c029e106010052737265642073686f657320096b"
    + "53686f6573001373626c75652073686f657320096b53686f657300010f636170732072656420096b4861747300"
    + "010f686174732072656420096b4861747300010a72656420096b4861747300050d73686f657320096b53686f65"
    + "7300010d73686f657320096b53686f657300011675736564207265642073686f657320097853686f6573000005"
    + "77626c75650a83bc3245e485fb0101010104636170730a83bc3245e485fb0101010104686174730a83bc3245e4"
    + "85fb01010101037265640a83bc3245e485fb050502010573686f65730a83bc3245e485fb040404010475736564"
    + "0a83bc3245e485fb010101"

const next_broad_leaf =
  "22b0201300000000000000000501000001231b84a27bb98523c029e10601004e7373686f657320096b53686f65"
    + "73001373626c75652073686f657320096b53686f657300010f636170732072656420096b4861747300010f6861"
    + "74732072656420096b4861747300010a72656420096b4861747300010d73686f657320096b53686f657300070b"
    + "72656420096b53686f657300011675736564207265642073686f657320097853686f657300000577626c75650a"
    + "83bc3245e485fb0101010104636170730a83bc3245e485fb0101010104686174730a83bc3245e485fb01010101"
    + "037265640a83bc3245e485fb050502010573686f65730a83bc3245e485fb0404040104757365640a83bc3245e4"
    + "85fb010101"

test "an index from before match types works as it was left, and takes marked sets" with scenarios {
  with_index(() => {
    write_file("ads/pages", page_from_hex(broad_header) + page_from_hex(broad_leaf))
    was_killed = each(false, true)
    if was_killed {
      write_file(
        "ads/journal",
        journal_of(page_from_hex(broad_header), page_from_hex(next_broad_leaf)),
      )
    }

    broad = "match\tHats\tred\nmatch\tShoes\tred shoes\nmatch\tShoes\tshoes\n"
    expect output("search ads shoes red") == broad and output("check ads") == "ok\n"

    input = "keyword\tShoes\tred shoes\nkeyword\tShoes\t\"red shoes\"\n"
    expect output("add ads --no-refile", input) == "added 1\n" and is_midway()
    expect output("search ads red shoes") == "{broad}match\tShoes\t\"red shoes\"\n"

    expect output("refile ads") == "moved {if was_killed { 1 } else { 2 }}\n"
    expect output("search ads shoes red") == broad and output("check ads") == "ok\n"
    expect output("search ads red shoes used")
      .ends_with("blocked\tShoes\t\"red shoes\"\tred shoes used\n")
    expect output("remove ads --no-refile", input) == "removed 2\n"
  })
}

test "a stored name with an invisible character works, and can be mended" with scenarios {
  with_index(() => {
    name = each("Shoes\u{200b}", "\u{200b}", "\u{200d}")
    (keyword, exclusion) = ("keyword\t{name}\tshoes\n", "exclusion\t{name}\tfree\n")
    main_host().run_function(() => {
      var given = index.SetList.new()
      for line in [keyword, exclusion] { given.push(sets.parse(line.trim(), :stored_name)) }
      _ = index.open_to_change(homes.find("ads", :writing)).add(given)
    })

    expect output("list ads") == exclusion + keyword
    expect output("search ads free shoes") == "blocked\t{name}\tshoes\tfree\n"
    expect output("remove ads", keyword) == "removed 1\n"
    expect output("rename ads '{name}' Shoes") == "renamed 1\n"
    expect output("rename ads '{name}' Shoes") == "renamed 0\n"
    expect output("list ads") == "exclusion\tShoes\tfree\n"
  })
}
