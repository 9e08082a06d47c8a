// The laws of choices of allowed motions.
part of cube

pub proof fn a_lists_order_and_repeats_make_no_difference(a: [Orientation], b: [Orientation]) {
  require every each: Orientation { is_listed(each, a) == is_listed(each, b) }
  claim (Allowed.only(a) succeeds) == (Allowed.only(b) succeeds)
  claim if Allowed.only(a) returns allowed { Allowed.only(b) == allowed }

  (of_a, of_b) = (OrientationSet.with_identity(a), OrientationSet.with_identity(b))
  prove every rank: Rank { of_a.has_rank(rank) == of_b.has_rank(rank) } by {
    every_rank_is_used(rank)
  }

  prove of_a == of_b
}

pub proof fn a_named_choices_list_is_that_choice(named: Allowed, listed: [Orientation]) {
  require named is not :listed(_)
  require every each: Orientation { is_listed(each, listed) == named.permits(each) }
  claim Allowed.only(listed) returns allowed and allowed == named
}
