test read_reference {
  "415"      => Reference.a4(415)
  " 415.305" => Reference.a4(415.305)
  "100"      => Reference.a4(100)
  "1000"     => Reference.a4(1000)
  "99.999"   => none
  "1000.001" => none
  "415.3051" => none
  "0"        => none
  "-440"     => none
  ""         => none
  "440 Hz"   => none
  "nan"      => none
  "1e99"     => none
}
