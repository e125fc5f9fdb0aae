test "an address can be read by a person" {
  address = Address { ticks: [:color(:navy), :size(:m), :color(:blue)], order: :cheapest }
  expect address.query() == "?size=m&color=blue.navy&sort=cheapest"
  expect Address {}.query() == ""
}

test "an address reads back as it was written" (address: Address) {
  found = parse(address.query())
  expect Set.of(found.ticks) == Set.of(address.ticks)
  expect found == Address { ..address, ticks: found.ticks }
}

test "nonsense and repeats are passed over" {
  expect parse("/?color=plaid.blue.blue&color=blue&size&sort=up&=&x=m#size=s")
    == Address { ticks: [:color(:blue)] }
}
