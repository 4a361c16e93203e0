// Classes are in the order of their numbers, and a sketch's bytes read back as they were packed.

part of sketch

pub proof fn class_is_reached(number: u32, class: Int) {
  require 0 <= class <= last_class

  claim (class <= class_for(number)) == (class_start(class) <= number)

  own = Int(class_of(number))
  if class <= own { starts_rise(class, own) } else { starts_rise(own + 1, class) }
}

proof fn starts_rise(low: Int, high: Int) {
  require 0 <= low <= high <= last_class

  claim class_start(low) <= class_start(high)

  if low == high { return }
  starts_rise(low, high - 1)
}

pub proof fn classes_rise(low: u32, high: u32) {
  claim if low <= high { class_for(low) <= class_for(high) }

  class_is_reached(high, class_for(low))
}

proof fn bytes_read_back(a: u32, b: u32, c: u32, d: u32, e: u32, f: u32, g: u32) {
  require a < 256, b < 256, c < 256, d < 256, e < 256, f < 256, g < 256

  spec bytes = bytes_of(join(a | b << 8 | c << 16 | d << 24, e | f << 8 | g << 16))

  claim bytes.play_rate == a, bytes.completion_rate == b, bytes.approval_rate == c
  claim bytes.age_class == d, bytes.exposure_class == e, bytes.plays_class == f, bytes.category == g
}
