// Runs re-filing to its end. The index is opened again for each batch, so that other runs can
// search and change it in between.
import ./homes { Home }
import ./index { BatchSize }

pub const default_batch_size = 500_000

pub data Plan {
  only_if_drifted: Bool = false,
  batch_size: BatchSize = default_batch_size,
  max_batches: Int? = none,
}

pub data Progress { moved: Size, is_finished: Bool }

// Finishes any round that's under way, and then makes one of its own if the ranks are out of date.
// It starts no more than that one, so it ends even while other runs keep changing the counts.
pub fn run(home: Home, plan: Plan) -> Progress {
  var moved: Size = 0, batch_count = 0, has_ranked = false
  loop {
    var opened = index.open_to_change(home)
    if not opened.is_refiling() and not has_ranked {
      if opened.has_drifted() or not plan.only_if_drifted { opened.start_refiling() }
      has_ranked = true
    }

    if not opened.is_refiling() { return Progress { moved, is_finished: true } }
    if batch_count == plan.max_batches { return Progress { moved, is_finished: false } }
    moved += opened.refile_batch(plan.batch_size)
    batch_count += 1
  }
}
