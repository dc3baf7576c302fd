// An index of small sets on several pages, in which `a` has gone from the rarest word to the
// commonest, and some commands to try on it.
import server/scenarios { write_file }
import ./comparing { add_to_both, input_of }
import ./machine { output, with_index }
import ./plain_list { PlainList }
import ./small_sets { SmallSet, campaign_name, listings_of }

pub type Refiling = due | under_way

// Fills the empty index in `ads`, and returns its plain list.
pub fn add_drifting_sets(refiling: Refiling) -> PlainList {
  earlier = [2, 3, 4, 5, 6, 8, 9, 10, 12, 14].map(bits => {
    SmallSet { is_exclusion: bits == 5, is_long_name: true, bits }
  })

  with_a = [1, 3, 5, 7, 9, 11, 13].map(bits => {
    SmallSet { is_exclusion: bits == 9, is_long_name: false, bits }
  })

  only_a = [false, true].map(is_exclusion => SmallSet { is_exclusion, is_long_name: true, bits: 1 })
  quoted = [
    SmallSet { is_exclusion: true, is_long_name: false, bits: 3, marking: :quoted(:rising) },
    SmallSet { is_exclusion: false, is_long_name: false, bits: 12, marking: :quoted(:rising) },
  ]
  exact = SmallSet { is_exclusion: false, is_long_name: true, bits: 15, marking: :exact(:rising) }

  var model = PlainList.new()
  add_to_both(edit model, listings_of(earlier + quoted))
  add_to_both(edit model, listings_of(with_a + only_a + [exact]))
  if refiling is :under_way { _ = output("refile ads --batch-size 4 --max-batches 1") }
  model
}

// Runs a test on that index. The file `more` has sets to add, and `fewer` has sets to remove. Once
// re-filing is under way, some of those have moved and some haven't.
pub fn with_drifted_index(refiling: Refiling, scene: fn(PlainList)) {
  with_index(() => {
    model = add_drifting_sets(refiling)
    write_file("more", input_of(more_sets))
    write_file("fewer", input_of(fewer_sets))
    scene(model)
  })
}

pub const more_sets = listings_of([
  SmallSet { is_exclusion: false, is_long_name: true, bits: 15 },
  SmallSet { is_exclusion: true, is_long_name: false, bits: 2 },
  SmallSet { is_exclusion: false, is_long_name: false, bits: 7, marking: :quoted(:rising) },
])

pub const fewer_sets = listings_of([
  SmallSet { is_exclusion: false, is_long_name: true, bits: 3 },
  SmallSet { is_exclusion: true, is_long_name: false, bits: 9 },
  SmallSet { is_exclusion: false, is_long_name: true, bits: 15, marking: :exact(:rising) },
])

// The two campaigns have some sets in common, on old paths and on new ones.
pub const fold_campaigns = "rename ads {campaign_name(true)} {campaign_name(false)}"

// The first of these matches every set.
pub const reads: List<Text> = [
  "search ads a ab b c",
  "search ads a ab c",
  "search ads b c",
  "check ads",
]
