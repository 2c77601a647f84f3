test "groceries and treats are listed apart, and only treats are taxed" {
  receipt = ring_up([:grocery(:milk), :treat(:dinosaur), :grocery(:peas), :treat(:toffee)])
  expect receipt.purchases.map(it => "{it.item.label()} {it.price}") == ["Milk 3.59", "Peas 1.95"]
  expect receipt.grabbed.map(it => "{it.item.label()} {it.price}")
    == ["Dinosaur 12.99", "Toffee 0.65"]
  expect "{receipt.subtotal} {receipt.tax} {receipt.total}" == "19.18 1.09 20.27"
}

test "the tax is rounded once, to the nearest cent" {
  expect ring_up([:treat(:cookie)]).tax == 0.16

  // Each of these alone would round down, to 10 and 14 cents.
  expect ring_up([:treat(:donut), :treat(:soda)]).tax == 0.25
}

test "an empty cart costs nothing" { expect ring_up([]).total == 0.00 }
