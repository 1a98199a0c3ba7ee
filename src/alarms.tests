test is_reported {
  false, false, 0.151, 0.0  => true
  false, true, 0.149, 0.0   => false
  false, true, 0.50, 0.349  => true
  false, false, 0.50, 0.351 => false
  true, true, 0.099, 0.0    => false
  true, true, 0.10, 0.0     => true
  true, true, 0.099, 0.15   => false
  true, true, 0.02, 0.151   => true
  true, false, 0.0, 0.0     => true
}
