// Compares a plain list with an index of small sets, on every phrase after every action.
import server/scenarios
import ./comparing {
  add_to_both, expect_agreement, expect_rarest_first, remove_from_both, rename_in_both,
}
import ./drifted_index { add_drifting_sets, with_drifted_index }
import ./machine { output, with_index }
import ./plain_list { PlainList }
import ./small_sets { SmallSet, campaign_name, listings_of, small_phrases }

type SmallSets = List<SmallSet> where it.size <= 12
type SmallBatch = Int where 1 <= it <= 4

type Action =
  | add(SmallSets, may_refile: Bool)
  | remove(SmallSets, may_refile: Bool)
  | remove_oldest
  | rename(from_long_name: Bool, to_long_name: Bool)
  | refile_one_batch(SmallBatch)
  | refile

type Actions = List<Action> where it.size <= 10

fn take_action(action: Action, edit model: PlainList) {
  match action {
    :add(all, may_refile) => add_to_both(edit model, listings_of(all), may_refile)
    :remove(all, may_refile) => remove_from_both(edit model, listings_of(all), may_refile)
    :remove_oldest => if model.listings.first() is some(oldest) {
      remove_from_both(edit model, [oldest])
    }
    :rename(from, to) => rename_in_both(edit model, campaign_name(from), campaign_name(to))
    :refile_one_batch(size) => _ = output("refile ads --batch-size {size} --max-batches 1")
    :refile => {
      _ = output("refile ads --batch-size 3")
      expect_rarest_first(model)
    }
  }

  expect_agreement(model, small_phrases())
}

test "every phrase's answer agrees with a plain list" (starts_midway: Bool, actions: Actions)
    with scenarios {
  with_index(() => {
    var model = if starts_midway { add_drifting_sets(:under_way) } else { PlainList.new() }
    for action in actions + [:refile] { take_action(action, edit model) }
  })
}

test "a rename between any two batches of re-filing loses nothing" with scenarios {
  with_drifted_index(:due, before => {
    var model = copy before
    _ = output("refile ads --batch-size 1 --max-batches {each(1..30)}")
    is_long_name = each(false, true)
    take_action(:rename(is_long_name, not is_long_name), edit model)
    take_action(:refile, edit model)
  })
}
