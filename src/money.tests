fn adjust(price: Price, change: Str) -> Money? {
  adjustment = parse_adjustment(change) else panic("not an adjustment")
  adjustment.applied_to(price)
}

test "a price is plain digits, in whole cents" {
  expect parse_price("9") == 9.00
  expect parse_price("9.5") == 9.50
  expect parse_price("0") == 0.00
  expect parse_price(each("", "-1", "+1", "9.505", "9,50", "1e2", ".5", "9.", "9".repeat(20)))
    is none
}

test "a dot between thousands isn't taken for a decimal point" {
  expect parse_price("1.500") is none
}

type Digit = Int where 0 <= it <= 9

test "every number is read exactly if it has up to two decimal places, and else refused" (
  whole: u32,
  digits: [Digit; 3],
) {
  fraction = digits[..each(0..=3)].map(digit => "{digit}").join("") + "0".repeat(each(0..=3))
  text = if fraction.is_empty() { "{whole}" } else { "{whole}.{fraction}" }
  if fraction.size > 2 {
    expect parse_price(text) is none
    expect parse_adjustment("{each("+", "-")}{text}{each("", "%")}") is none
    return
  }

  hundredths = "{whole}{fraction.pad_end(2, '0')}".to_int() else panic("these are digits")
  expect parse_price(text)?.units == hundredths
  expect parse_adjustment("-{text}") == :amount(Money.units(-hundredths))
  expect parse_adjustment("+{text}%") == :percent(Hundredths.units(hundredths))
}

test "an adjustment needs its sign, and can't take off more than everything" {
  expect parse_adjustment("-0.50") == :amount(-0.50)
  expect parse_adjustment("+7.5%") == :percent(7.5)
  expect parse_adjustment(each("", "5", "5%", "+", "+%", "+-5", "+5%%", "-100.01%")) is none
}

test "endings come in any order, and a repeated one counts once" {
  expect parse_endings(each(".49,.99", ".99,.49,.99")) == [49, 99]
  expect parse_endings("none")?.size == 0

  cents: Cents = each(0..100)
  expect parse_endings(".{cents.zero_pad(2)}") == [cents]
}

test "an ending is a point and two digits, and nothing else" {
  bad = each("", ".", ".5", ".490", ".049", "49", "0.49", ".+9", ".-0", ".4_", ".4a", ".é", "None")
  expect parse_endings(each(bad, ".49,{bad}", "{bad},.49")) is none
  expect parse_endings(each("none,.49", ".49,none", "none,none", ".49.99")) is none
}

test "a percentage goes to the nearest cent" {
  expect adjust(9.50, "-10%") == 8.55
  expect adjust(0.05, "-10%") == 0.05
  expect adjust(0.04, "+10%") == 0.04
  expect adjust(9.50, "-100%") == 0.00
}

test "an amount is added exactly" {
  expect adjust(9.50, "+0.25") == 9.75
  expect adjust(0.20, "-0.25") == -0.05
}

test "a result that's too large to hold is none" {
  expect adjust(92_233_720_368_547_758.07, each("+0.01", "+1%")) is none
}
