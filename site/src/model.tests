// A slow model of the brief. It works on the words that the page prints, and shares only the
// catalog and the charts' numbers with the real code.
import ./rules/bodies { Measure }
import ./rules/charts
import ./rules/garments { Garment, LabelSize, Variant }

// The facets are in the order that the page lists them.
pub const facet_names: List<Text> = [
  "size", "color", "kind", "price", "offer", "maker", "fabric", "pattern",
]

// Each tick is a facet's name and a value's label. The body is in millimeters. The rooms are in
// centimeters, for the chest, the waist and the hips.
pub data Wish {
  ticks: List<(Text, Text)> = [],
  body: List<(Measure, Int)> = [],
  rooms: List<Int> = [6, 6, 6],
  next_size_up: Bool = false,
}

pub fn value_in(facet: Str, garment: Garment, variant: Variant) -> Text {
  match facet {
    "size" => variant.size.label
    "color" => variant.color.label
    "kind" => garment.style.kind.label
    "price" if variant.price < 40 => "Under $40"
    "price" if variant.price < 70 => "$40 to $69"
    "price" if variant.price < 100 => "$70 to $99"
    "price" if variant.price < 150 => "$100 to $149"
    "price" => "$150 and up"
    "offer" => if variant.price == variant.full_price { "Full price" } else { "On sale" }
    "maker" => garment.maker.label
    "fabric" => garment.fabric.label
    else => garment.pattern.label
  }
}

fn Wish.given_for(self, garment: Garment) -> List<(Measure, Int)> {
  ignored: Measure? = match garment.style.kind {
    :coats | :dresses | :overalls => none
    :skirts | :pants | :shorts => :chest
    else => :hips
  }

  @body.filter(((measure, _)) => ignored != measure)
}

fn Wish.sizes_for(self, garment: Garment) -> List<LabelSize> {
  given = @given_for(garment)
  sizes = LabelSize.all.filter(size => given.all(((measure, length)) => {
    cell = charts.span(garment.maker, size, measure)
    cell.least - 10 * @rooms[Int(measure)] <= length <= cell.most
  }))

  if given.is_empty() { return sizes }
  own = sizes.first() else return []
  sizes.filter(size => size == own or (@next_size_up and Int(size) == Int(own) + 1))
}

pub fn Wish.is_measured_for(self, garment: Garment) -> Bool { not @given_for(garment).is_empty() }

pub fn Wish.is_size_up(self, garment: Garment, size: LabelSize) -> Bool {
  @is_measured_for(garment) and @sizes_for(garment).get(1) == size
}

// The places where a size has over 6 cm to spare, each with the amount in millimeters.
pub fn Wish.loose_places(self, garment: Garment, size: LabelSize) -> List<(Measure, Int)> {
  @given_for(garment)
    .map(((measure, length)) => (measure, charts.span(garment.maker, size, measure).least - length))
    .filter(((_, spare)) => spare > 60)
}

pub fn Wish.buyable(self, garment: Garment) -> List<Variant> {
  sizes = @sizes_for(garment)
  var variants = garment.variants.filter(it => it.stock > 0 and sizes.has(it.size))
  for (facet, _) in @ticks {
    variants.retain(it => @ticks.has((facet, value_in(facet, garment, it))))
  }

  variants
}

pub fn Wish.found(self, garments: [Garment]) -> List<Garment> {
  garments.filter(garment => not @buyable(garment).is_empty())
}

// The values that can be ticked.
pub fn values_in(facet: Str, garments: [Garment]) -> List<Text> {
  var labels = List<Text>()
  for garment in garments {
    for label in garment.variants.map(variant => value_in(facet, garment, variant)) {
      if label != "Full price" and not labels.has(label) { labels.push(label) }
    }
  }

  labels.sorted()
}

pub fn Wish.without(self, facet: Str) -> Wish {
  Wish { ..self, ticks: @ticks.filter(tick => tick.0 != facet) }
}

pub fn Wish.counts(self, garments: [Garment], facet: Str, labels: [Text]) -> List<Int> {
  others = @without(facet)
  on_offer =
    garments.map(garment => others.buyable(garment).map(it => value_in(facet, garment, it)))
  labels.map(label => on_offer.count(values => values.has(label)))
}

pub fn Wish.near_misses(self, garments: [Garment]) -> Int {
  in_size = garments.filter(garment => {
    sizes = @sizes_for(garment)
    garment.variants.any(it => sizes.has(it.size))
  })

  seeming = in_size.filter(
    garment => @ticks.all(
      ((facet, _)) => garment.variants.any(it => @ticks.has((facet, value_in(facet, garment, it))))
    )
  )
  seeming.size - @found(seeming).size
}

// The room to offer, in centimeters, and the total that it would give.
pub fn Wish.offer(self, garments: [Garment]) -> (Int, Int)? {
  [12, 18]
    .map(
      room => (room, Wish { ..self, rooms: @rooms.map(it => max(it, room)) }.found(garments).size)
    )
    .first_where(((_, total)) => total > @found(garments).size)
}
