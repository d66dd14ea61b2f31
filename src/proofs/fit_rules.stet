// Facts about a round of fitting, which the proofs for words and for blocks share.
part of fit_rules

pub proof fn fits_if_open_edges_agree(strip: Strip, beside: [u64; 4]) {
  claim strip.all_fit(beside) == are_within(strip.opens(), beside) by bits
}

pub proof fn fewer_turns_open_less(fewer: Strip, strip: Strip) {
  require fewer.is_within(strip)
  claim are_within(fewer.opens(), strip.opens()) by bits
}

pub proof fn round_keeps_what_fits(
  kept: Strip,
  kept_beside: [u64; 4],
  strip: Strip,
  beside: [u64; 4],
) {
  require kept.is_within(strip), kept.all_fit(kept_beside), are_within(kept_beside, beside)
  claim kept.is_within(strip.fitted(beside))

  prove kept.all_fit(beside) by {
    fits_if_open_edges_agree(kept, kept_beside)
    fits_if_open_edges_agree(kept, beside)
    prove are_within(kept.opens(), beside) by bits
  }

  prove every turn in 1..4 { kept.misfits(turn, beside) == strip.misfits(turn, beside) }

  survives(kept.turns[1], strip.turns[1], strip.misfits(1, beside))
  survives(kept.turns[2], strip.turns[2], strip.misfits(2, beside))
  survives(kept.turns[3], strip.turns[3], strip.misfits(3, beside))
}

proof fn survives(kept: u64, cells: u64, dropped: u64) {
  require kept & ~cells == 0, kept & dropped == 0
  claim kept & ~(cells & ~dropped) == 0
}

pub proof fn round_only_drops(strip: Strip, beside: [u64; 4]) {
  claim strip.fitted(beside).is_within(strip) by bits
  claim are_within(strip.fitted(beside).opens(), beside) by bits
}

pub proof fn within_is_transitive(first: Strip, second: Strip, third: Strip) {
  require first.is_within(second), second.is_within(third)
  claim first.is_within(third)
}
