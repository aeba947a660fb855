test read {
  "1"                => 65_536
  "+0.5"             => 32_768
  "-.5"              => -32_768
  "1."               => 65_536
  "-0"               => 0
  "001.500"          => 98_304
  "1.6e-4"           => 10
  "1.6E-4"           => 10
  "0.015e+2"         => 98_304
  "150e-2"           => 98_304
  "-21167/32768"     => -42_334
  "+1/3"             => 21_845
  "2/3"              => 43_691
  "-0/007"           => 0
  "-131071/65536"    => -131_071
  "1.99999237060546" => 131_071
}

test "a half goes away from zero, and anything less doesn't" {
  expect read(each("1/131072", "0.00000762939453125", "7.62939453125e-6")) == 1
  expect read(each("-1/131072", "-0.00000762939453125")) == -1
  expect read(each("-5/131072", "-0.00003814697265625")) == -3
  expect read(each("1/131073", "-7.6e-6", "0.00000762939453124999999999999999999")) == 0
  expect read("1.00000762939453124999999999999999999") == 65_536
}

test "a number can have any count of digits, and any exponent" {
  zeros = "0".repeat(6000)
  nines = "9".repeat(6000)
  expect read("1{zeros}/131072{zeros}") == 1
  expect read("{nines}/131072{zeros}") == 0
  expect read("0.00000762939453124{nines}") == 0
  expect read(each("1{zeros}e-6000", "0.{zeros}1e6001", "{zeros}1e{zeros}", "0.{nines}")) == 65_536
  expect read(each("1e-{nines}", "0e{nines}", "-9e-9223372036854775808")) == 0
  expect read(each("1e{nines}", "-{nines}", "{nines}/7")) fails :too_large
}

test "a magnitude that rounds to 2 or more is refused" {
  expect read(
    each("2", "-2", "1.99999237060546875", "-262143/131072", "10", "65536", "1e19")
  ) fails :too_large
}

test "anything else is refused" {
  expect read(
    each("", "-", ".", "e1", "1e", "1e+", "1e0.5", "1.2.3", "--1", "+-1", "1,5", "0.1_0")
  ) fails :malformed
  expect read(each("inf", "nan", "0x1", "1f", "−1", "１", "1\r")) fails :malformed
  expect read(
    each("/", "1/", "/2", "1/-2", "1/+2", "-+1/2", "+-1/2", "0.5/2", "1/2e1", "1/2/3")
  ) fails :malformed
  expect read(each("1/0", "0/0", "-1/000")) fails :zero_denominator
}

// A 65,536th is 152,587,890,625 in the 16th decimal place.
test "every coefficient reads back, as a fraction and as a decimal" (value: Coefficient) {
  expect read("{value}/65536") == value
  expect read("{Int(value) * 152_587_890_625}e-16") == value
}

test "any text is read or refused, with no panic" (word: Text) {
  _ = read(word) catch _ { 0 }
}
