test grams {
  0    => "0.00 g"
  7    => "0.07 g"
  1805 => "18.05 g"
  3420 => "34.20 g"
}
