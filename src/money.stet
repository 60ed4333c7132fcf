// Prices, and the relative changes that rules make to them.

pub type Money = Decimal(2)
pub type Price = Money where it >= 0
pub type Hundredths = Decimal(2)
pub type Percent = Hundredths where it >= -100

pub type Adjustment = amount(Money) | percent(Percent)

// How a price ends.
pub type Cents = Int where 0 <= it <= 99

// Reads digits with an optional fraction, such as 9 or 9.50, but no sign or exponent.
fn parse_unsigned<D: Decimal>(text: Str) -> D? {
  (whole, fraction) = text.cut('.')
  if not is_digits(whole) { return none }

  // `read` allows extra zeros, but whoever writes 1.500 may mean fifteen hundred.
  if fraction is some(digits) and not (is_digits(digits) and digits.size <= D.places) {
    return none
  }

  D.read(text)
}

fn is_digits(text: Str) -> Bool {
  not text.is_empty() and text.bytes.all(byte => byte.is_digit())
}

fn parse_signed<D: Decimal>(text: Str) -> D? {
  digits = try (text.strip_prefix("+") else text.strip_prefix("-"))
  _ = try parse_unsigned<D>(digits)
  D.read(text)
}

pub fn parse_price(text: Str) -> Price? { Price.of(try parse_unsigned<Money>(text)) }

// Reads a change such as +0.50 or -10%. The sign is required.
pub fn parse_adjustment(text: Str) -> Adjustment? {
  if text.strip_suffix("%") is some(number) {
    :percent(try Percent.of(try parse_signed<Hundredths>(number)))
  } else {
    :amount(try parse_signed<Money>(text))
  }
}

// Reads endings such as .49,.99, or `none` as no endings.
pub fn parse_endings(text: Str) -> List<Cents>? {
  var endings = List<Cents>()
  if text == "none" { return endings }
  for ending in text.split(',') {
    digits = try ending.strip_prefix(".")
    if digits.size != 2 { return none }
    endings.push_unique(try Cents.of(try digits.parse_digits(10)))
  }

  endings.sorted()
}

// Returns the changed amount, which may be negative, or none if it's too large to hold.
pub fn Adjustment.applied_to(self, price: Price) -> Money? {
  claim if self is :amount(amount) and result is some(changed) {
    changed.units == price.units + amount.units
  }

  // A percentage goes to the nearest cent, and half a cent goes up.
  claim if self is :percent(percent) and result is some(changed) {
    -5000 < changed.units * 10_000 - price.units * (10_000 + percent.units) <= 5000
  }

  // Only sums far beyond any menu's are too large.
  claim if price <= 1_000_000_000 {
    match self {
      :amount(amount) => amount > 1_000_000_000 or result is not none
      :percent(percent) => percent > 1_000_000 or result is not none
    }
  }

  match self {
    :amount(amount) => Money(price).checked_add(amount)
    :percent(percent) =>
      Money(price).mul_div(try percent.units.checked_add(10_000), 10_000, :half_up)
  }
}
