test "every song in an invented summer makes the chart" (seed: u32) {
  (positions, songs) = each((2, 2), (2, 10), (4, 6), (6, 10))
  var rng = random.new(seed)
  chart = invent_chart(Shape { positions, songs }, edit rng)
  for song in 0..songs { expect chart.runs[song].any(place => place != off_chart) }
}
