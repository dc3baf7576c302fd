// Why a search of a phrase's text finds just its runs of whole words.
part of words

spec fn framed(words: [Text]) -> [u8] { [u8(' ')] + spelled(words) }

proof fn text_has_just_runs(run: [Text], sequence: [Text]) {
  require are_words(run), are_words(sequence)
  claim framed(sequence).contains(framed(run)) == is_run_in(run, sequence)

  prove every at in 0..=framed(sequence).size {
    if appears_at(framed(sequence), framed(run), at) { is_run_in(run, sequence) }
  } by {
    text_is_run(run, sequence, at)
  }

  prove every start in 0..=sequence.size {
    if run.is_prefix_of(sequence[start..]) { framed(sequence).contains(framed(run)) }
  } by {
    run_is_in_text(run, sequence, start)
  }
}

proof fn run_is_in_text(run: [Text], sequence: [Text], start: Int) {
  require 0 <= start <= sequence.size, run.is_prefix_of(sequence[start..])
  claim framed(sequence).contains(framed(run))

  before = sequence[..start]
  after = sequence[start + run.size..]
  prove framed(sequence) == framed(before) + spelled(run) + spelled(after)
}

proof fn text_is_run(run: [Text], sequence: [Text], at: Int) {
  require are_words(run), are_words(sequence), appears_at(framed(sequence), framed(run), at)
  claim is_run_in(run, sequence)
  decreases sequence.size

  if at == 0 {
    spelling_starts_words(run, sequence)
  } else {
    // The run's text begins with a space, so it can't be found inside the first word.
    text_is_run(run, sequence[1..], at - sequence[0].size - 1)
  }
}

proof fn spelling_starts_words(run: [Text], sequence: [Text]) {
  require are_words(run), are_words(sequence), spelled(run).is_prefix_of(spelled(sequence))
  claim run.is_prefix_of(sequence)
  decreases run.size

  if run.size > 0 {
    prove spelled(run) == run[0].bytes + [' '] + spelled(run[1..])
    prove spelled(sequence) == sequence[0].bytes + [' '] + spelled(sequence[1..])
    spelling_starts_words(run[1..], sequence[1..])
  }
}
