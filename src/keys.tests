// The model knows which product is which, and the program has to find that out, though no key tells
// them apart.
import random
import web
import ./compare { Cause, Difference }
import ./samples { Digit, outcome_for }

// AT is another value in each answer, and CACHED is in some.
table Layout | item: Str {
  flat       | `{"sku":"SKU","price":PRICE,"cached":CACHED,"at":AT}`
  nested     | `{"type":"book","node":{"sku":"SKU","offer":{"price":PRICE,"cached":CACHED,"at":AT}}}`
  same_id    | `{"id":7,"sku":"SKU","price":PRICE,"cached":CACHED,"at":AT}`
  row        | `[AT,"SKU",PRICE,CACHED]`
  inner_row  | `{"cells":[{"v":"SKU"},{"v":PRICE},{"v":CACHED},{"v":AT}]}`
  csv        | "AT,SKU,PRICE,CACHED"
  xml        | "<book><sku>SKU</sku><price>PRICE</price><cached>CACHED</cached><at>AT</at></book>"
}

fn Layout.body(self, items: [Text], has_odd_item: Bool) -> Text {
  if self is :csv | :xml {
    return (if has_odd_item { "All books\n" } else { "" }) + items.join("\n")
  }

  "[{if has_odd_item { "null," } else { "" }}{items.join(",")}]"
}

type Product { price: Digit, is_cached: (Bool, Bool) }

// With only two, a flag that's flipped in both can't be told from a swap.
type Products = List<Product> where 3 <= it.size <= 8

// What the new server does to the first product.
type Slip = nothing | other_price | other_sku | lost | copy_of_another | extra_copy

fn listed(layout: Layout, products: [Product], at: Int, is_second: Bool = false) -> List<Text> {
  List.filled_by(products.size, index => {
    it = products[index]
    layout.item
      .replace("SKU", "b{index}")
      .replace("PRICE", "1{it.price}")
      .replace("CACHED", "{if is_second { it.is_cached.1 } else { it.is_cached.0 }}")
      .replace("AT", "{at * 100 + index}")
  })
}

test "however a list is laid out and shuffled, it matches just if its steady values are kept" (
  products: Products,
  layout: Layout,
  has_odd_item: Bool,
  is_unordered: Bool,
  has_shared_key: Bool,
  seed: u64,
) {
  slip = each(Slip.all)
  var rng = random.new(seed)
  var new = listed(layout, products, 2), second = listed(layout, products, 3, is_second: true)
  match slip {
    :nothing => {}
    :other_price =>
      new[0] = listed(layout, [Product { ..products[0], price: (products[0].price + 1) % 3 }], 2)[0]
    :other_sku => new[0] = new[0].replace("b0", "c0")
    :lost => _ = new.remove(0)
    :copy_of_another => new[0] = new[1]
    :extra_copy => new.push(new[0])
  }

  rng.shuffle(edit second)
  if is_unordered { rng.shuffle(edit new) }
  [a, n, b] = [listed(layout, products, 1), new, second].map(items => {
    web.reply(200, layout.body(items, has_odd_item))
  }) else panic("three answers")

  order_rule = if is_unordered { "unordered body" } else { "" }
  key_rule = if has_shared_key { "key body by type" } else { "" }
  found = outcome_for(a, n, b, "{order_rule}\n{key_rule}")
  expect (found is :matched(_)) == (slip is :nothing)
}

// Each word is an item's shop, sku and load.
fn stock(words: Str) -> List<Value> {
  words.words()
    .map(it => samples.parsed("\{\"shop\":{it[..1]},\"sku\":{it[1..2]},\"load\":{it[2..]}\}"))
}

test "noise that happens to tell more items apart than their fields do isn't taken for a move" {
  (first, second) = (stock("111 122 213 224"), stock("112 123 215 221"))
  expect choose(first, second, ids: [], is_unordered: false) is none
}

// The rank stays put while the items move, so it's what they're paired by.
table Ranking | item: Str                                    | field: Str {
  flat        | `{"rank":RANK,"price":PRICE,"at":AT}`        | "price"
  nested      | `{"rank":RANK,"node":{"at":AT,"offer":{"price":PRICE}}}` | "node.offer.price"
  same_id     | `{"id":7,"rank":RANK,"price":PRICE,"at":AT}` | "price"
  fresh_id    | `{"id":AT,"rank":RANK,"price":PRICE}`        | "price"
}

type Price = Int where 0 <= it <= 4
type Prices = List<(Price, Price)> where 2 <= it.size <= 5

fn Ranking.reply(self, prices: [Price], at: Int) -> web.SendResult {
  items = List.filled_by(prices.size, rank => {
    @item.replace("RANK", "{rank}").replace("PRICE", "{prices[rank]}").replace("AT", "{at}{rank}")
  })

  web.reply(200, "[{items.join(",")}]")
}

fn Ranking.differences(self, first: [Price], new: [Price], second: [Price]) -> List<Difference> {
  declared = each("", "unordered body", "key body by code")
  found = outcome_for(@reply(first, 1), @reply(new, 2), @reply(second, 3), declared)
  :differed(comparison) = found else return []
  comparison.findings.differences
}

test "if prices only move between items that have no key, no other price passes" (
  ranking: Ranking,
  prices: Prices,
  seed: u64,
) {
  (first, new) = (prices.map(it => it.0), prices.map(it => it.1))
  var second = copy first, rng = random.new(seed)
  rng.shuffle(edit second)
  if new.sorted() != first.sorted() {
    expect not ranking.differences(first, new, second).is_empty()
  }

  expect ranking.differences(first, first, second).is_empty()
}

test "if they all move, that's one difference, with a price that was lost and one that was gained" (
  ranking: Ranking,
  prices: Prices,
) {
  first = List.filled_by(prices.size, rank => Price(rank))
  new = each(prices.map(it => it.0), first.reversed())
  found = ranking.differences(first, new, first[1..] + first[..1])
  if new.sorted() == first {
    expect found.is_empty()
  } else {
    expect found is [only]
      and only.cause == Cause { place: "body[].{ranking.field}", change: :other_value }
      and first.any(price => only.was == "{price}" and not new.has(price))
      and new.any(
        price => only.now == "{price}"
          and (new.count(it => it == price) > 1 or not first.has(price))
      )
  }
}
