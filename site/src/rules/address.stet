// The part of the page's state that's kept in its address, so that Back and shared links work.
import ./facets { Facet, Tick, all_ticks }
import ./products { Sku }
import ./showing { Order }

pub data Address {
  ticks: List<Tick> = [],
  order: Order = :featured,
  item: Sku? = none,
  is_comparing: Bool = false,
}

pub fn Address.query(self) -> Text {
  var parts = List<Text>()
  for facet in Facet.all {
    words = facet.ticks().filter(tick => @ticks.has(tick)).map(word_for)
    if not words.is_empty() { parts.push("{facet.name}={words.join(".")}") }
  }

  if @order != :featured { parts.push("sort={@order.name}") }
  if @item is some(sku) { parts.push("item={sku.code()}") }
  if @is_comparing { parts.push("view=compare") }
  if parts.is_empty() { "" } else { "?{parts.join("&")}" }
}

// The path stays as it is, since the site may be served from any folder. But it begins with
// just one slash, since two would name another site.
pub fn Address.link_from(self, url: Str) -> Href {
  path = "/" + url.cut('#').0.cut('?').0.trim_start_chars(ascii_set("/"))
  Href.on_this_site(path + @query()) else panic("an address is always a path on this site")
}

// Anyone can edit an address, so a word that means nothing is passed over.
pub fn parse(text: Str) -> Address {
  var address = Address {}, named = Set<(Text, Text)>()
  query = text.cut('#').0.cut('?').1 else ""
  for part in query.split('&') {
    (name, some(value)) = part.cut('=') else continue
    match name {
      "sort" => address.order = Order.from_name(value) else :featured
      "item" => address.item = Sku.from_code(value)
      "view" => address.is_comparing = value == "compare"
      else => for word in value.split('.') { named.add((name, word)) }
    }
  }

  // `query` writes them in this order, and any other would then look like a change of filters.
  address.ticks = all_ticks.filter(tick => named.has((tick.facet().name, word_for(tick))))
  address
}

fn word_for(tick: Tick) -> Text {
  match tick {
    :size(size) => size.name
    :color(color) => color.name
    :kind(kind) => kind.name
    :price(band) => band.name
    :on_sale => "sale"
    :maker(maker) => maker.name
    :fabric(fabric) => fabric.name
    :pattern(pattern) => pattern.name
  }
}
