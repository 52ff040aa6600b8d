test samples_in {
  0, 48_000   => 0
  500, 48_000 => 24_000
  1, 44_100   => 45
}
