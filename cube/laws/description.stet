// The laws of descriptions.
part of cube

pub proof fn a_description_takes_a_point_to_one_place(
  description: Description,
  from: Vector,
  a: Vector,
  b: Vector,
) {
  require description.takes(from, a), description.takes(from, b)
  claim a == b
}

// The harm to rule out: someone follows a description, and ends up somewhere else. So a description
// leaves no choice of where a cell goes.
pub proof fn a_description_leads_nowhere_else(motion: Motion, v: Vector, to: Vector) {
  require motion.describe().takes(v.times(12), to)
  claim to == motion.image(v).times(12)

  a_description_takes_a_point_to_one_place(
    motion.describe(),
    v.times(12),
    to,
    motion.image(v).times(12),
  )
}

// Nor is a mirror image passed off as a turn, or a turn as a mirror image.
pub proof fn a_description_owns_up_to_a_flip(motion: Motion) {
  claim motion.is_flipped()
    == (motion.describe() is :reflection(_) | :glide(_, _) | :inversion(_) | :rotoreflection(_, _))
}
