// Amounts and percentages, and how people write them.

pub type Money = Decimal(2)

// The most that one input's amounts may add up to, ignoring their signs. It leaves room for every
// sum and difference that's made from them to fit in 64 bits.
pub const max_total: Money = 1_000_000_000_000_000

// A single amount from an input.
pub type Amount = Money where -max_total <= it <= max_total

pub type Percentage = Decimal(4)

// A part of a whole, such as a commission rate or a share of a deal.
pub type Percent = Percentage where 0 <= it <= 100

// 100%, in a Percentage's units.
pub const whole = 1_000_000

fn is_digits(text: Str) -> Bool {
  not text.is_empty() and text.bytes.all(byte => byte.is_digit())
}

// Commas have to separate thousands, so that 12,50 is refused and not taken for 1,250.
fn parse_unsigned(text: Str) -> Money? {
  (integer, fraction) = text.trim_prefix("$").cut('.')
  groups = integer.split(',').list()
  cents = fraction else "0"
  if not groups.all(group => is_digits(group)) or not is_digits(cents) { return none }
  if groups.size > 1 and (groups[0].size > 3 or groups[1..].any(group => group.size != 3)) {
    return none
  }

  Money.read("{groups.join("")}.{cents}")
}

fn parse_signed(text: Str) -> Money? {
  if text.strip_prefix("-") is some(rest) { return -(try parse_unsigned(rest)) }
  if text.strip_prefix("(") is some(rest) {
    return -(try parse_unsigned(try rest.strip_suffix(")")))
  }

  parse_unsigned(text.trim_prefix("+"))
}

// Reads an amount such as 1234.5, $1,234.50, -20 or (20.00). It never rounds.
pub fn parse_amount(text: Str) -> Amount? { Amount.of(try parse_signed(text)) }

pub fn show(amount: Money) -> Text { amount.text().with_commas() }

pub fn show_change(amount: Money) -> Text {
  if amount > 0 { "+{show(amount)}" } else { show(amount) }
}

pub fn show_percent(percent: Percentage) -> Text { "{percent.text().without_trailing_zeros()}%" }
