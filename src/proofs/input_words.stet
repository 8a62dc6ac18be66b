// Why what's checked in a Point's units holds for the caller's floats.

part of input_words

proof fn same_in_a_points_units(samples: Samples, sample: Sample, word: Int, places: Int) {
  require is_scaled(sample.point.x.value(), sample.input, samples.input_places)

  claim is_scaled(word, sample.input, places)
    == (sample.point.x.value() * power(2, places) == word * power(2, samples.input_places))
}

proof fn words_rise(format: Format, low: F64, high: F64) {
  require low.is_finite(), high.is_finite(), low < high
  require is_word(format, low), is_word(format, high)

  claim word_of(format, low) < word_of(format, high)

  float.floats_compare_exactly(high, low)
}
