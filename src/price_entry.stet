// Typing the wage or the margin. Each key that's accepted changes the price at once.
import ./money { Money, Price, Prices }

pub type Refusal = out_of_range | too_many_decimals

// `before` is the prices from before the number was typed or erased. Once a key is refused, so is
// the rest of that number, or 100.50 would become 0.50.
type Typing = not_begun | begun(typed: Text, before: Prices) | refused(Refusal)

pub type PriceEntry { pub readonly price: Price, typing: Typing = :not_begun }

pub fn PriceEntry.new(price: Price) -> PriceEntry { PriceEntry { price } }

pub fn PriceEntry.refusal(self) -> Refusal? {
  if @typing is :refused(refusal) { refusal } else { none }
}

fn PriceEntry.typed(self) -> Text? {
  if @typing is :begun(typed, _) { typed } else { none }
}

// What comes back if the number is refused. No key of that number changes it.
fn PriceEntry.prices_before(self, prices: Prices) -> Prices {
  if @typing is :begun(_, before) { before } else { prices }
}

// The key is a digit or a point.
pub fn PriceEntry.type_key(edit self, edit prices: Prices, key: Char) {
  claim @prices_before(prices) == (old self).prices_before(old prices)
  claim if fails { prices == (old self).prices_before(old prices) }

  if @refusal() is some(earlier) { fail earlier }
  @accept(edit prices, "{@typed() else ""}{key}") catch refusal {
    prices = @prices_before(prices)
    @typing = :refused(refusal)
    fail refusal
  }
}

// With no number begun, this takes the last decimal off the price as it's shown. A refused number
// is only ended.
pub fn PriceEntry.erase(edit self, edit prices: Prices) {
  claim @prices_before(prices) == (old self).prices_before(old prices)

  if @typing is :refused(_) {
    @typing = :not_begun
    return
  }

  var rest = @typed() else prices.get(@price).text()
  _ = rest.pop()
  @accept(edit prices, rest) catch _ { panic("the start of a price is a price") }
}

fn PriceEntry.accept(edit self, edit prices: Prices, typed: Str) {
  claim if fails { prices == old prices }

  (_, decimals) = typed.cut('.')
  if decimals is some(digits) and (digits.size > 2 or digits.has('.')) {
    fail Refusal.too_many_decimals
  }

  amount = Money.read("0{typed}") else panic("these are digits, with at most one point")
  before = @prices_before(prices)
  if not prices.set(@price, amount) { fail Refusal.out_of_range }
  @typing = :begun(typed, before)
}

// How many of the last characters of the price, as it's shown, are yet to be typed.
pub fn PriceEntry.untyped(self) -> Size {
  typed = @typed() else return 0
  (_, decimals) = typed.cut('.')
  if decimals is some(digits) { 2 - digits.size } else { ".00".size }
}
