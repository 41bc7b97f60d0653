// What the tests of several modules share. The plain versions that they compare with are in
// plain.tests.

// The message for a character that isn't a pad, which is shown as 'x' or as byte 0xef.
pub fn not_a_pad(step: Int, shown: Str) -> Text {
  "step {step} is {shown}, but the pads are q, w, e, a, s and d"
}
