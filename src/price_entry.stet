// Typing the wage or the margin. Each key that's accepted changes the price at once.
import ./money { Money, Price, Prices }

pub type Refusal = out_of_range | too_many_decimals

pub type PriceEntry {
  pub readonly price: Price,
  // This is none until a number is begun.
  typed: Text? = none,
  // Once a key is refused, so is the rest of that number, or 100.50 would become 10.50.
  refusal: Refusal? = none,
}

pub fn PriceEntry.new(price: Price) -> PriceEntry { PriceEntry { price } }

// The key is a digit or a point.
pub fn PriceEntry.type_key(edit self, edit prices: Prices, key: Char) {
  claim if fails { prices == old prices }

  if @refusal is some(earlier) { fail earlier }
  @accept(edit prices, "{@typed else ""}{key}") catch refusal {
    @refusal = refusal
    fail refusal
  }
}

// With no number begun, this takes the last decimal off the price as it's shown.
pub fn PriceEntry.erase(edit self, edit prices: Prices) {
  var rest = copy @typed else prices.get(@price).text()
  _ = rest.pop()
  @accept(edit prices, rest) catch _ { panic("the start of a price is a price") }
  @refusal = none
}

fn PriceEntry.accept(edit self, edit prices: Prices, typed: Str) {
  claim if fails { prices == old prices }

  (_, decimals) = typed.cut('.')
  if decimals is some(digits) and (digits.size > 2 or digits.has('.')) {
    fail Refusal.too_many_decimals
  }

  amount = Money.read("0{typed}") else panic("these are digits, with at most one point")
  if not prices.set(@price, amount) { fail Refusal.out_of_range }
  @typed = typed
}

// How many of the last characters of the price, as it's shown, are yet to be typed.
pub fn PriceEntry.untyped(self) -> Size {
  typed = @typed else return 0
  (_, decimals) = typed.cut('.')
  if decimals is some(digits) { 2 - digits.size } else { ".00".size }
}
