// Serial numbers, which wrap around after their largest value.

pub type Serial = u32

// How one serial stands to another.
pub type Order = newer | same | older | ambiguous

const half_circle: Serial = 1 << 31

// The definition of "newer" in SPEC.md, in exact arithmetic.
pub spec fn is_newer(serial: Int, other: Int) -> Bool {
  0 < (serial - other).floor_mod(4_294_967_296) < 2_147_483_648
}

pub spec fn are_opposite(serial: Int, other: Int) -> Bool {
  (serial - other).abs() == 2_147_483_648
}

// This isn't transitive, so it can't be given to an ordinary sort.
pub fn compare(serial: Serial, other: Serial) -> Order {
  claim (result is :newer) == is_newer(serial, other)
  claim (result is :older) == is_newer(other, serial)
  claim (result is :same) == (serial == other)
  claim (result is :ambiguous) == are_opposite(serial, other)

  forward = serial -% other
  if forward == 0 {
    :same
  } else if forward < half_circle {
    :newer
  } else if forward == half_circle {
    :ambiguous
  } else {
    :older
  }
}

// Two snapshots can't each replace the other, and counting up by one never stalls the mirror.
pub proof fn only_moves_forward(a: Serial, b: Serial) {
  claim not (compare(a, b) is :newer and compare(b, a) is :newer)
  claim compare(a +% 1, a) is :newer
}

pub fn parse(digits: Str) -> Serial? { u32.of(try digits.parse_digits(10)) }
