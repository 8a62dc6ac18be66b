// Picks a few of a large grid's samples, for an exchange to try before it looks at them all.
//
// The numbers here don't decide which polynomial is the best. They do decide the way to it, so a
// change to one can change the evidence against a degree, or the choice among tied peaks.

// How many evenly spread samples a sketch has. That's dozens for each peak of an ordinary error.
const sketch_size = 2048

// A sketch that finds nothing is wasted, so it has to be much quicker than the whole grid. On a
// grid of four times its size, it's already over a quarter of the work.
internal fn is_worth_a_sketch(sample_count: Size) -> Bool { sample_count > 4 * sketch_size }

// Returns rising positions that are spread over all the samples, and that crowd ever closer around
// each of the given ones, which they include. So a peak is closed in on within a few exchanges.
internal fn sketch(sample_count: Size, around: [Size]) -> List<Size> {
  require sample_count >= sketch_size

  var all = List.filled_by(sketch_size, i => Size(i * (sample_count - 1) / (sketch_size - 1)))
  for position in around {
    var offset = 0
    while offset <= sample_count / sketch_size {
      if position - offset >= 0 { all.push(position - offset) }
      if position + offset < sample_count { all.push(position + offset) }

      // Each offset is about a quarter more than the last, so a few dozen reach the next evenly
      // spread sample. Yet an exchange can move a point to about eight times nearer its peak.
      offset += 1 + offset / 4
    }
  }

  all.sort()
  all.dedup()
  all
}
