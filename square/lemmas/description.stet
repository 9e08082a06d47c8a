// The steps behind the claims and laws on descriptions.
part of square

proof fn is_described_in_its_layer(motion: cube.Motion) {
  require motion.orientation.z == :plus_z, motion.offset.z == 0
  claim match motion.describe() {
    :identity | :shift(_) => true
    :rotation(axis, degrees) => axis.heading.x == 0 and axis.heading.y == 0 and degrees != 120
    :reflection(mirror) => is_upright(mirror)
    :glide(mirror, slide) => is_upright(mirror) and slide.z.twelfths == 0
    :screw(_, _, _) | :inversion(_) | :rotoreflection(_, _) => false
  }
}
