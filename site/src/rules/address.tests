import sim

test "an address can be read by a person" {
  address = Address { ticks: [:color(:navy), :size(:m), :color(:blue)], order: :cheapest }
  expect address.query() == "?size=m&color=blue.navy&sort=cheapest"
  expect Address {}.query() == ""
}

test "an address reads back as it was written" (address: Address) {
  found = parse(address.query())
  expect Set.of(found.ticks) == Set.of(address.ticks)
  expect found == Address { ..address, ticks: found.ticks }
}

test "the same ticks read the same, however a link orders them" {
  expect parse("?color=navy&size=m.xs&color=blue") == parse("?size=xs.m&color=blue.navy")
}

test "nonsense and repeats are passed over" {
  expect parse("/?color=plaid.blue.blue&color=blue&size&sort=up&=&x=m#size=s")
    == Address { ticks: [:color(:blue)] }
}

// These words are the names of cases in the code, so renaming one would break links already shared.
test "every word that a link may hold keeps its meaning" {
  (link, labels) = each(
    ("?size=xs.s.m.l.xl.xxl.xxxl", "XS/S/M/L/XL/2XL/3XL"),
    ("?color=black.gray.white.beige.brown.red.orange", "Black/Gray/White/Beige/Brown/Red/Orange"),
    ("?color=yellow.green.teal.blue.navy.purple.pink", "Yellow/Green/Teal/Blue/Navy/Purple/Pink"),
    ("?kind=tees.shirts.knitwear.sweatshirts.jackets", "Tees/Shirts/Knitwear/Sweatshirts/Jackets"),
    ("?kind=coats.dresses.overalls", "Coats/Dresses/Overalls"),
    ("?kind=skirts.pants.shorts", "Skirts/Pants/Shorts"),
    ("?price=under_40.from_40.from_70", "Under $40/$40 to $69/$70 to $99"),
    ("?price=from_100.from_150", "$100 to $149/$150 and up"),
    ("?offer=sale", "On sale"),
    ("?maker=alder.bruna.fjellby", "Alder & Ash/Bruna/Fjellby"),
    ("?maker=kinu.longacre.odile", "Kinu/Longacre/Odile"),
    ("?fabric=cotton.linen.wool.denim.corduroy.silk", "Cotton/Linen/Wool/Denim/Corduroy/Silk"),
    ("?pattern=plain.striped.checked.dotted.floral", "Plain/Striped/Checked/Dotted/Floral"),
  )
  expect parse(link).ticks.map(tick => tick.label()).join("/") == labels
  expect parse(link).query() == link
}

test "a link's order, garment and comparison keep their words too" {
  expect parse("?sort=cheapest").order.label == "Price, low to high"
  expect parse("?sort=dearest").order.label == "Price, high to low"
  expect parse("?item=7.navy.xxl&view=compare")
    == Address { item: Sku { garment_id: 7, color: :navy, size: :xxl }, is_comparing: true }
}

test "a tick works on a page whose address begins with three slashes" {
  expect Address { ticks: [:color(:blue)] }.link_from("///") == "/?color=blue"
}

const path_pieces: List<Text> = ["/", "/", "/", "shop", "index.html", "%5C", "a.example", ":", "@"]

test "from any path, a link leads to the same file on this site" (address: Address) {
  path = "/" + List.filled_by(Sim.below(7), _ => sim.one_of(path_pieces)).join("")
  link = address.link_from(path + sim.one_of(["", "?size=m", "#a?b", "?to=//c#d"]))
  new_path = link.strip_suffix(address.query()) else panic("the link lost its query")
  expect new_path.starts_with("/") and not new_path.starts_with("//")
  expect path.strip_suffix(new_path) is some(dropped) and dropped == "/".repeat(dropped.size)
}
