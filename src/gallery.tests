pub fn gallery_of(biases: [Bias]) -> Gallery {
  var gallery = Gallery.new()
  for bias in biases {
    gallery.set_count(bias, biases.count(other => other == bias))
  }

  gallery
}

test "the median of no visitors, of a tie, and of both ends of the range" {
  expect gallery_of([]).median() is none
  expect gallery_of([200, 100, 200]).median() == 200
  expect gallery_of([800, -400]).median() == -400
  expect gallery_of([800]).median() == 800
}

test "the median is the middle of the sorted biases" (biases: List<Bias>) {
  gallery = gallery_of(biases)
  expect gallery.visitors() == biases.size
  expect gallery.median() == biases.sorted().get((biases.size - 1) / 2)
}

test "a comparison counts those below, level and above" (biases: List<Bias>, bias: Bias) {
  comparison = gallery_of(biases).compare(bias)
  expect comparison.lower == biases.count(other => other < bias)
  expect comparison.same == biases.count(other => other == bias)
  expect comparison.higher == biases.count(other => other > bias)
}
