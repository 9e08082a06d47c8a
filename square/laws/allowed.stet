// The laws of choices of allowed motions.
part of square

pub proof fn a_flat_lists_order_and_repeats_make_no_difference(a: [Orientation], b: [Orientation]) {
  require every each: Orientation { is_listed(each, a) == is_listed(each, b) }
  claim (Allowed.only(a) succeeds) == (Allowed.only(b) succeeds)
  claim if Allowed.only(a) returns allowed { Allowed.only(b) == allowed }

  cube.a_lists_order_and_repeats_make_no_difference(
    a.map(each => each.solid()),
    b.map(each => each.solid()),
  )
}

pub proof fn a_named_choices_list_is_that_choice(named: Allowed, listed: [Orientation]) {
  require named is not :listed(_)
  require every each: Orientation { is_listed(each, listed) == named.permits(each) }
  claim Allowed.only(listed) returns allowed and allowed == named

  solid = listed.map(each => each.solid())
  prove every each: cube.Orientation {
    cube.is_listed(each, solid) == named.solid().permits(each)
  } by {
    if each.z == :plus_z {
      prove is_listed(flat_orientation(each), listed) == named.permits(flat_orientation(each))
    }
  }

  cube.a_named_choices_list_is_that_choice(named.solid(), solid)
}
