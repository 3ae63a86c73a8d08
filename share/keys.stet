// The keys that a melody can be written in. `sharps` counts the key signature's sharps, or its
// flats if it's negative.
pub table Key   | label: Str         | sharps: Int {
  unstated      | "No key signature" | 0
  d_major       | "D major"          | 2
  g_major       | "G major"          | 1
  a_major       | "A major"          | 3
  c_major       | "C major"          | 0
  f_major       | "F major"          | -1
  e_major       | "E major"          | 4
  b_major       | "B major"          | 5
  b_flat_major  | "B♭ major"         | -2
  e_flat_major  | "E♭ major"         | -3
  a_flat_major  | "A♭ major"         | -4
  e_dorian      | "E dorian"         | 2
  a_dorian      | "A dorian"         | 1
  b_dorian      | "B dorian"         | 3
  d_dorian      | "D dorian"         | 0
  g_dorian      | "G dorian"         | -1
  c_dorian      | "C dorian"         | -2
  d_mixolydian  | "D mixolydian"     | 1
  a_mixolydian  | "A mixolydian"     | 2
  e_mixolydian  | "E mixolydian"     | 3
  g_mixolydian  | "G mixolydian"     | 0
  e_minor       | "E minor"          | 1
  b_minor       | "B minor"          | 2
  f_sharp_minor | "F♯ minor"         | 3
  a_minor       | "A minor"          | 0
  d_minor       | "D minor"          | -1
  g_minor       | "G minor"          | -2
  c_minor       | "C minor"          | -3
}

// The letters in the order that a key signature sharpens them, F C G D A E B, where C is 0. It
// flattens them in the opposite order.
const order_of_sharps = [3, 0, 4, 1, 5, 2, 6]

// What the key signature does to a note on this line or space.
pub fn Key.alteration(self, degree: Int) -> Int {
  place = order_of_sharps.find(degree.floor_mod(7)) else panic("all seven letters are listed")
  if place < @sharps { 1 } else if place >= 7 + @sharps { -1 } else { 0 }
}
