// The goods that a shopper has taken.
import ./shelves { Aisle, aisle_count }

pub type Cart {
  pub readonly by_aisle: [Size; aisle_count] = [0; aisle_count],
  // The total is kept for speed. Each look at the lines reads it for everyone in them, and adding
  // it up there is nearly a tenth more work on a crowded day.
  pub readonly items: Size = 0,
}
  claim @items == @by_aisle.sum()

pub fn Cart.new() -> Cart { Cart {} }

pub fn Cart.add(edit self, aisle: Aisle, picked: Size) {
  @by_aisle[Int(aisle)] += picked
  @items += picked
}
