import ./helpers { striped }

fn is_allowed(flavors: [Flavor]) -> Bool {
  Order.from_list(flavors.map(flavor => Stripe { flavor, parts: 1 })) is not none
}

test "an order has two to seven stripes, and neighbors differ" {
  expect not is_allowed([]) and not is_allowed([:egg])
  expect is_allowed([:egg, :ink]) and is_allowed([:egg, :ink, :egg, :ink, :egg, :ink, :egg])
  expect not is_allowed([:egg, :ink, :egg, :ink, :egg, :ink, :egg, :ink])
  expect not is_allowed([:egg, :ink, :ink])
}

test "a piece belongs to the stripe under its middle, or on a border to the later one" {
  halves = striped([(:egg, 1), (:ink, 1)])
  expect List.filled_by(3, k => halves.under(k, 3)) == [0, 1, 1]
  expect halves.under(0, 1) == 1

  thin = striped([(:egg, 9), (:ink, 1), (:egg, 9)])
  expect List.filled_by(6, k => thin.under(29 + k, 64)) == [0, 1, 1, 1, 1, 2]
  expect List.filled_by(2, k => thin.under(k, 2)) == [0, 2]
}

test "a saved order is read back, unless it breaks the rules" {
  order = striped([(:egg, 9), (:ink, 1)])
  saved = json.encode(order)
  expect json.try_decode<Order>(saved) == order
  expect json.try_decode<Order>(saved.replace("ink", "egg")) is none
  expect json.try_decode<Order>(saved.replace("9", each("0", "10"))) is none
}
