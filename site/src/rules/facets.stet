// The facets, and the values in them that a shopper can tick.
import ./garments { Color, Dollars, Fabric, Garment, Kind, LabelSize, Maker, Pattern, Variant }

pub table Facet | label: Str {
  size          | "Size"
  color         | "Color"
  kind          | "Category"
  price         | "Price"
  offer         | "Offers"
  maker         | "Maker"
  fabric        | "Fabric"
  pattern       | "Pattern"
}

pub table PriceBand | label: Str {
  under_40          | "Under $40"
  from_40           | "$40 to $69"
  from_70           | "$70 to $99"
  from_100          | "$100 to $149"
  from_150          | "$150 and up"
}

table band_of(price: Dollars) -> PriceBand {
  0..=39    => :under_40
  40..=69   => :from_40
  70..=99   => :from_70
  100..=149 => :from_100
  else      => :from_150
}

pub type Tick =
  | size(LabelSize)
  | color(Color)
  | kind(Kind)
  | price(PriceBand)
  | on_sale
  | maker(Maker)
  | fabric(Fabric)
  | pattern(Pattern)

pub fn Facet.ticks(self) -> List<Tick> {
  claim every tick: Tick { result.has(tick) == (tick.facet() == self) }

  match self {
    :size => LabelSize.all.map(size => Tick.size(size))
    :color => Color.all.map(color => Tick.color(color))
    :kind => Kind.all.map(kind => Tick.kind(kind))
    :price => PriceBand.all.map(band => Tick.price(band))
    :offer => [:on_sale]
    :maker => Maker.all.map(maker => Tick.maker(maker))
    :fabric => Fabric.all.map(fabric => Tick.fabric(fabric))
    :pattern => Pattern.all.map(pattern => Tick.pattern(pattern))
  }
}

// In the order of the panel.
pub const all_ticks = Facet.all.flat_map(facet => facet.ticks())

pub fn Tick.facet(self) -> Facet {
  match self {
    :size(_) => :size
    :color(_) => :color
    :kind(_) => :kind
    :price(_) => :price
    :on_sale => :offer
    :maker(_) => :maker
    :fabric(_) => :fabric
    :pattern(_) => :pattern
  }
}

pub fn Tick.label(self) -> Text {
  match self {
    :size(size) => size.label
    :color(color) => color.label
    :kind(kind) => kind.label
    :price(band) => band.label
    :on_sale => "On sale"
    :maker(maker) => maker.label
    :fabric(fabric) => fabric.label
    :pattern(pattern) => pattern.label
  }
}

// What a tick says about a variant. The claims use this, so it calls none of the code.
pub spec fn is_true_of(tick: Tick, garment: Garment, variant: Variant) -> Bool {
  price = variant.price
  tick == :size(variant.size)
    or tick == :color(variant.color)
    or tick == :kind(garment.style.kind)
    or tick == :maker(garment.maker)
    or tick == :fabric(garment.fabric)
    or tick == :pattern(garment.pattern)
    or (tick == :on_sale and price < variant.full_price)
    or (tick == :price(:under_40) and price < 40)
    or (tick == :price(:from_40) and 40 <= price < 70)
    or (tick == :price(:from_70) and 70 <= price < 100)
    or (tick == :price(:from_100) and 100 <= price < 150)
    or (tick == :price(:from_150) and 150 <= price)
}

pub fn Tick.describes(self, garment: Garment, variant: Variant) -> Bool {
  claim result == is_true_of(self, garment, variant)

  match self {
    :size(size) => variant.size == size
    :color(color) => variant.color == color
    :kind(kind) => garment.style.kind == kind
    :price(band) => band_of(variant.price) == band
    :on_sale => variant.is_on_sale()
    :maker(maker) => garment.maker == maker
    :fabric(fabric) => garment.fabric == fabric
    :pattern(pattern) => garment.pattern == pattern
  }
}

test "each price band begins and ends where its label says" {
  expect [0, 39].all(price => band_of(price).label == "Under $40")
  expect [40, 69].all(price => band_of(price).label == "$40 to $69")
  expect [70, 99].all(price => band_of(price).label == "$70 to $99")
  expect [100, 149].all(price => band_of(price).label == "$100 to $149")
  expect [150, 9000].all(price => band_of(price).label == "$150 and up")
}
