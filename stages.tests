import random { Rng }
import ./tests/model
import ./tests/samples { Shape }

fn check_weighted<d, n, m>(edit rng: Rng, shape: Shape) {
  (points, weights) = samples.draw_weighted<d, n, m>(edit rng, shape)
  found = settle(points, Rough.of(points, weights), weights)
  expect (points, weights, found.sign) == (points, weights, model.sign(points, weights))
}

test "the stages find a weighted sign without the rough bound's help" (seed: u64) {
  var rng = random.new(seed)
  for shape in Shape.all {
    check_weighted<2, 4, 4>(edit rng, shape)
    check_weighted<3, 5, 5>(edit rng, shape)
    check_weighted<2, 3, 2>(edit rng, shape)
    check_weighted<3, 3, 2>(edit rng, shape)
  }
}
