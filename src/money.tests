test nearest_cent {
  0, 7     => 0
  149, 100 => 0.01
  150, 100 => 0.02
  4, 3     => 0.01
  5, 3     => 0.02
}
