const draws = 40_000

// Expects `seen` to be within five standard deviations of what `probability` predicts.
fn expect_share(seen: Int, probability: F64) {
  expected = F64(draws) * probability
  expect (F64(seen) - expected).abs() <= 5.0 * (expected * (1.0 - probability)).sqrt()
}

test "the noise has the discrete Laplace distribution" {
  epsilon: Cost = each(0.001, 0.1, 0.693, 1, 3.5, 10)
  noise = List.filled_by(draws, _ => draw(epsilon))
  ratio = (-F64(epsilon.units) / 1000.0).exp()
  expect_share(noise.count(n => n == 0), (1.0 - ratio) / (1.0 + ratio))
  for edge in [1, 2, 3, 10, 30, 100, 500, 1_000, 3_000] {
    tail = ratio.powi(edge) / (1.0 + ratio)
    expect_share(noise.count(n => n >= edge), tail)
    expect_share(noise.count(n => n <= -edge), tail)
  }
}
