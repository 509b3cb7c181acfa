test sine {
  0    => 0
  1    => 1745
  300  => 500_000
  900  => 1_000_000
  1350 => 707_107
  2100 => -500_000
  3599 => -1745
}

test cosine {
  0    => 1_000_000
  600  => 500_000
  1800 => -1_000_000
  2951 => 424_199
}
