test read_reference {
  "415"      => Reference.a4(415)
  " 415.305" => Reference.a4(415.305)
  "100"      => Reference.a4(100)
  "1000"     => Reference.a4(1000)
  "99.999"   => none
  "1000.001" => none
  "415.3051" => none
  "0"        => none
  "-440"     => none
  ""         => none
  "440 Hz"   => none
  "nan"      => none
  "1e99"     => none
}

test "a figure after C is C5, and after A is A4, in either case and with any spaces" {
  (letter, fork) = each(("C", Fork.c), ("c", Fork.c), ("A", Fork.a), ("a", Fork.a))
  (figure, hertz) = each(("100", ForkHertz(100)), ("523.251", 523.251), ("1000", 1000))
  spaces = each("", " ", "   ")
  expect read_reference("{spaces}{letter}{spaces}{figure}{spaces}") == Reference { fork, hertz }
}

test "after a letter, anything but a figure in range is refused" {
  rest =
    each("", "99.999", "1000.001", "523.2511", "-523", "C523", "A440", "♯554", "5 523", "4=440")
  expect read_reference(each("C", "A") + rest) is none
}
