// Weights are exact to the milligram, so no sum of samples is ever rounded.

pub type Grams = Decimal(3)

// The upper limit is well above a blue whale's skull.
pub type Weight = Grams where 0 <= it <= 10_000_000, "Enter a weight from 0 to 10,000,000 grams."

pub type Amount = Grams
  where 0 < it <= 10_000_000, "Enter an amount from 0.001 to 10,000,000 grams."

pub const least_amount: Amount = 0.001

// Until someone has typed an amount, specimens are ranked for the least that they could ask for.
pub fn or_least(amount: Amount?) -> Amount { amount else least_amount }

// Writes a weight with its unit, and with no zeros at the end.
pub fn text(weight: Grams) -> Text {
  milligrams = weight.units.abs()
  sign = if weight < 0 { "-" } else { "" }
  fraction = match milligrams % 1000 {
    0 => ""
    rest if rest % 100 == 0 => ".{rest / 100}"
    rest if rest % 10 == 0 => ".{(rest / 10).zero_pad(2)}"
    rest => ".{rest.zero_pad(3)}"
  }

  "{sign}{(milligrams / 1000).with_commas()}{fraction} g"
}

expect text(0) == "0 g" and text(1200) == "1,200 g" and text(-0.5) == "-0.5 g"
expect text(0.05) == "0.05 g" and text(0.005) == "0.005 g" and text(10.12) == "10.12 g"
