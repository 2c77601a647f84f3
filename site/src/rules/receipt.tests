test "groceries and treats are listed apart, and only treats are taxed" {
  receipt = ring_up([:grocery(:milk), :treat(:dinosaur), :grocery(:peas), :treat(:toffee)], :usual)
  expect receipt.purchases.map(it => "{it.item.label()} {it.price}") == ["Milk 3.59", "Peas 1.95"]
  expect receipt.grabbed.map(it => "{it.item.label()} {it.price}")
    == ["Dinosaur 12.99", "Toffee 0.65"]
  expect "{receipt.subtotal} {receipt.tax} {receipt.total}" == "19.18 1.09 20.27"
}

test "the tax is rounded once, to the nearest cent" {
  expect ring_up([:treat(:cookie)], :usual).tax == 0.16

  // Each of these alone would round down, to 10 and 14 cents.
  expect ring_up([:treat(:donut), :treat(:soda)], :usual).tax == 0.25
}

test "an empty cart costs nothing" {
  expect ring_up([], each(Prices.usual, Prices.sale)).total == 0.00
}

test "the sale takes 40% off the treats but not the groceries, and the tax is on what's left" {
  receipt = ring_up([:grocery(:milk), :treat(:duck), :treat(:toffee), :treat(:gumballs)], :sale)
  expect (receipt.purchases + receipt.grabbed).map(it => "{it.price}")
    == ["3.59", "1.95", "0.39", "0.45"]
  expect "{receipt.subtotal} {receipt.tax} {receipt.total}" == "6.38 0.22 6.60"
  expect receipt.saving() == 1.86 and receipt.treats_with_tax() == 3.01
}

test "each sale price is rounded by itself, and the saving is what came off the lines" {
  // Together these are usually $3.08, and 40% of that would be $1.23.
  receipt = ring_up([:treat(:donut), :treat(:soda)], :sale)
  expect receipt.grabbed.map(it => "{it.price}") == ["0.77", "1.07"]
  expect receipt.subtotal == 1.84 and receipt.saving() == 1.24
}

test "nothing is saved at the usual prices, or on groceries" (cart: List<Item>) {
  expect ring_up(cart, :usual).saving() == 0.00
  expect ring_up(cart.filter(it => it is :grocery(_)), :sale).saving() == 0.00
}
