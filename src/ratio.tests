fn reread(text: Str) -> Text? { Ratio.read(text).map(number => number.in_full()) }

test "decimals and fractions are read exactly" {
  expect reread("100") == "100"
  expect reread("0") == "0"
  expect reread("0.4364") == "0.4364"
  expect reread(each(".5", "0.50", "1/2", "3/6")) == "0.5"
  expect reread("2/6") == "1/3"
}

test "anything else isn't a number" {
  expect reread(each("", ".", "-1", "+1", "1,5", "1e3", "1.2.3", "1/0", "1/", "/2", "1/2/3"))
    is none
}

test "a half is rounded up" {
  expect Ratio(1, 200).to_fixed(2) == "0.01"
  expect Ratio(1, 201).to_fixed(2) == "0.00"
  expect Ratio(9999, 1000).to_fixed(2) == "10.00"
  expect Ratio(5, 2).to_fixed(0) == "3"
}

test "what's written in full reads back the same" (top: u32, bottom: u16) {
  number = Ratio(top, u64(bottom) + 1)
  expect Ratio.read(number.in_full()) is some(back) and back.equals(number)
}
