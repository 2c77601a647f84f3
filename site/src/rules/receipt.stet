// What the till prints for a cart.
import ./goods { Item, Prices, Usd }

// Groceries aren't taxed, but treats are.
pub const tax_percent = 8

pub data Line { item: Item, price: Usd }

pub type Receipt {
  pub readonly prices: Prices,
  pub readonly purchases: List<Line>,
  pub readonly grabbed: List<Line>,
  pub readonly subtotal: Usd,
  pub readonly tax: Usd,
  pub readonly total: Usd,
}
  // Groceries have their usual prices and treats have the day's, and they add up to the cent.
  claim every line in @purchases { line.item is :grocery(_) and line.price == line.item.price() }
  claim every line in @grabbed {
    line.item is :treat(_) and line.price == line.item.price_at(@prices)
  }
  claim @subtotal.units == @purchases.sum(it => it.price.units) + @grabbed.sum(it => it.price.units)
  claim @total.units == @subtotal.units + @tax.units
  // The tax is never more than half a cent from 8% of the treats.
  claim -50 < @tax.units * 100 - @grabbed.sum(it => it.price.units) * 8 <= 50

pub fn ring_up(cart: [Item], prices: Prices) -> Receipt {
  claim result.prices == prices

  // Each item is on the receipt just as many times as it's in the cart.
  claim every item: Item {
    result.purchases.count(it => it.item == item) + result.grabbed.count(it => it.item == item)
      == cart.count(it => it == item)
  }

  // Nobody pays for more or less than they wheel out.
  claim result.subtotal.units == cart.sum(it => it.price_at(prices).units)

  // What was saved is the difference from the usual prices, before tax.
  claim result.saving().units == cart.sum(it => it.price().units) - result.subtotal.units

  var purchases = List<Line>(), grabbed = List<Line>()
  for at, item in cart {
    invariant purchases.sum(it => it.price.units) + grabbed.sum(it => it.price.units)
      == cart[..at].sum(it => it.price_at(prices).units)
    invariant purchases.sum(it => it.price.units) + grabbed.sum(it => it.item.price().units)
      == cart[..at].sum(it => it.price().units)

    line = Line { item, price: item.price_at(prices) }
    if item is :grocery(_) { purchases.push(line) } else { grabbed.push(line) }
  }

  subtotal = Usd.units(cents(purchases) + cents(grabbed))
  tax = Usd.units((cents(grabbed) * tax_percent + 50).floor_div(100))
  Receipt { prices, purchases, grabbed, subtotal, tax, total: subtotal + tax }
}

pub fn Receipt.treats_with_tax(self) -> Usd {
  // It's everything on the receipt but the groceries.
  claim result.units == @total.units - @purchases.sum(it => it.price.units)

  Usd.units(cents(@grabbed)) + @tax
}

// This is what the sale took off the treats, before tax.
pub fn Receipt.saving(self) -> Usd {
  // There's a saving just when he grabbed something in the sale.
  claim if @prices == :sale and not @grabbed.is_empty() { result > 0.00 } else { result == 0.00 }

  Usd.units(@grabbed.sum(it => it.item.price().units) - cents(@grabbed))
}

fn cents(lines: [Line]) -> Int { lines.sum(it => it.price.units) }
