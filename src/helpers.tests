import ./cart { Cart, Scrap }
import ./text

pub fn cart_of(writings: [Str]) -> Cart {
  var cart = Cart()
  for writing in writings {
    cart.gather(Scrap { source: :pasted, passage: text.read(writing) })
  }

  cart
}
