test read_lot {
  ""           => :blank
  " \t "       => :blank
  "6"          => :lot(6)
  " 1,234 "    => :lot(1234)
  "\u{a0}12\n" => :lot(12)
  "01234"      => :lot(1234)
  "0001,234"   => :lot(1234)
  "000,012"    => :lot(12)
  "1,000,000"  => :lot(1_000_000)
  "4294967297" => :lot(4_294_967_297)
}

test "what isn't a whole number from 1 is unreadable" {
  for text in [
    "0", "000", "0,000", "-3", "+3", "2.5", "2.0", "1e3", "0x10", "six", "6a", "1 234", "1_234",
    "1,23", "1,2345", "1234,567", "1,234,56", "1,,234", "1, 234", ",123", "123,", ",",
  ] {
    expect read_lot(text) == :unreadable
  }
}

test "a number of any length is read, and doesn't wrap round to a small one" {
  expect read_lot("0".repeat(10_000) + "7") == :lot(7)
  for text in ["18446744073709551617", "9".repeat(10_000), "1" + ",000".repeat(3000)] {
    expect read_lot(text) is :lot(number) and number > 1_000_000
  }
}

test "a lot reads back, however it's written" (lot: u32, zeros: u8, has_commas: Bool) {
  number = Int(lot) + 1
  digits = if has_commas { number.with_commas() } else { "{number}" }
  expect read_lot(" {"0".repeat(zeros)}{digits} ") == :lot(number)
}
