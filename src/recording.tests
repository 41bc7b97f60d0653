import random
import ./mat
import ./plain

pub fn recording_of(steps: [Pad]) -> Recording {
  var recording = Recording {}
  recording.extend(steps)
  recording
}

test "any part is replayed as it was recorded" {
  var rng = random.new(1), recording = Recording {}
  steps = [Pad(5)].repeat(piece_size)
    + plain.random_steps(edit rng, piece_size + each(0, 100), mat.pad_count)
  for piece in steps.chunks(50_000) { recording.extend(piece) }
  expect recording.size() == steps.size

  edges = [0, 1, piece_size - 1, piece_size, piece_size + 1, 2 * piece_size, steps.size]
  for at, from in edges {
    for to in edges[at..] {
      var replayed = List<Pad>()
      recording.clip(from, to).replay(piece => replayed.extend(piece))
      expect replayed == steps[from..to]
    }
  }
}
