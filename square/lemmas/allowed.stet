// The steps behind the claims and laws on choices of allowed motions.
part of square

proof fn a_list_carries_over(flat: [Orientation]) {
  spec solid = flat.map(each => each.solid())
  claim every each: Orientation { solid.has(each.solid()) == flat.has(each) }
  claim every each: Orientation { cube.is_listed(each.solid(), solid) == is_listed(each, flat) }
  claim every each in solid { each.z == :plus_z }
}
