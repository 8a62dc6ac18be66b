// The samples as the search sees them. What it finds is checked against the real ones, so nothing
// is proved here.

import big { Integer }
import ./samples { ErrorKind, Point, Sample, Samples }

// Each input is its point's x / 2^input_places, or NaN if no float is exactly that.
pub data View { all: [Sample], kind: ErrorKind, input_places: Size, value_places: Size }

pub fn View.of(samples: Samples) -> View {
  View {
    all: samples.all,
    kind: samples.kind,
    input_places: samples.input_places,
    value_places: samples.value_places,
  }
}

// Some of the samples, with a distance in place of each x. They keep nothing of where they came
// from, so that a search takes the same path through them wherever that was.
pub type Centered { all: List<Sample>, kind: ErrorKind, input_places: Size, value_places: Size }

// The distances have to rise, and the first is that of the sample at `from`.
pub fn Centered.new(samples: Samples, from: Size, distances: [Int]) -> Centered {
  require distances.size > 0, from + distances.size <= samples.all.size

  // Inputs between -1 and 1 keep a high degree's coefficients in the range of floats.
  span = i128(distances[distances.size - 1]) - distances[0]
  input_places = Integer.from_i128(span).magnitude.bit_length()

  all = List.filled_by(distances.size, i => {
    sample = samples.all[from + i]
    nearest = F64(distances[i])
    Sample {
      input: if nearest.to_int() == distances[i] {
        nearest.ldexp(-input_places)
      } else {
        F64.nan()
      },
      value: sample.value,
      point: Point { ..sample.point, x: Integer.from_int(distances[i]) },
    }
  })

  Centered { all, kind: samples.kind, input_places, value_places: samples.value_places }
}

pub fn Centered.view(self) -> View {
  View { all: @all, kind: @kind, input_places: @input_places, value_places: @value_places }
}
