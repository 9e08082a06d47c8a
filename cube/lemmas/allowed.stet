// The steps behind the claims and laws on choices of allowed motions.
part of cube

proof fn permitting_goes_back(allowed: Allowed, orientation: Orientation) {
  require allowed.permits(orientation)
  claim allowed.permits(orientation.inverse())

  if allowed is :listed(listed) { a_complete_set_has_inverses(listed.set, orientation) }
}
