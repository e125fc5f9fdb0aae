// What a garment is, and the words that describe one.

pub table Color | label: Str | paint: Literal | is_pale: Bool {
  black         | "Black"    | "#2e2d31"      | false
  gray          | "Gray"     | "#8e9195"      | false
  white         | "White"    | "#faf7f0"      | true
  beige         | "Beige"    | "#d9c3a0"      | true
  brown         | "Brown"    | "#7d5438"      | false
  red           | "Red"      | "#bf3636"      | false
  orange        | "Orange"   | "#df7a38"      | false
  yellow        | "Yellow"   | "#edc247"      | true
  green         | "Green"    | "#44805a"      | false
  teal          | "Teal"     | "#2b8c8f"      | false
  blue          | "Blue"     | "#4a82cc"      | false
  navy          | "Navy"     | "#27385f"      | false
  purple        | "Purple"   | "#7f5aa3"      | false
  pink          | "Pink"     | "#efaab6"      | true
}

// The size on the label, from smallest to largest. What it measures depends on the maker.
pub table LabelSize | label: Str {
  xs                | "XS"
  s                 | "S"
  m                 | "M"
  l                 | "L"
  xl                | "XL"
  xxl               | "2XL"
  xxxl              | "3XL"
}

pub table Kind | label: Str {
  tees         | "Tees"
  shirts       | "Shirts"
  knitwear     | "Knitwear"
  sweatshirts  | "Sweatshirts"
  jackets      | "Jackets"
  coats        | "Coats"
  dresses      | "Dresses"
  overalls     | "Overalls"
  skirts       | "Skirts"
  pants        | "Pants"
  shorts       | "Shorts"
}

pub table Style | label: Str      | kind: Kind {
  crew_tee      | "Crew Tee"      | :tees
  v_neck        | "V-Neck"        | :tees
  tank          | "Tank"          | :tees
  oxford        | "Button-Down"   | :shirts
  camp_shirt    | "Camp Shirt"    | :shirts
  sweater       | "Sweater"       | :knitwear
  turtleneck    | "Turtleneck"    | :knitwear
  cardigan      | "Cardigan"      | :knitwear
  hoodie        | "Hoodie"        | :sweatshirts
  raglan        | "Raglan"        | :sweatshirts
  chore_jacket  | "Chore Jacket"  | :jackets
  bomber        | "Bomber"        | :jackets
  trench        | "Trench"        | :coats
  duffle        | "Duffle Coat"   | :coats
  sundress      | "Sundress"      | :dresses
  shirt_dress   | "Shirt Dress"   | :dresses
  tiered_dress  | "Tiered Dress"  | :dresses
  overalls      | "Overalls"      | :overalls
  pleated_skirt | "Pleated Skirt" | :skirts
  button_skirt  | "Button Skirt"  | :skirts
  tapered_pants | "Tapered Pants" | :pants
  wide_pants    | "Wide Pants"    | :pants
  cuffed_shorts | "Cuffed Shorts" | :shorts
  easy_shorts   | "Easy Shorts"   | :shorts
}

pub table Maker | label: Str {
  alder         | "Alder & Ash"
  bruna         | "Bruna"
  fjellby       | "Fjellby"
  kinu          | "Kinu"
  longacre      | "Longacre"
  odile         | "Odile"
}

pub table Fabric | label: Str {
  cotton         | "Cotton"
  linen          | "Linen"
  wool           | "Wool"
  denim          | "Denim"
  corduroy       | "Corduroy"
  silk           | "Silk"
}

pub table Pattern | label: Str {
  plain           | "Plain"
  striped         | "Striped"
  checked         | "Checked"
  dotted          | "Dotted"
  floral          | "Floral"
}

pub type Dollars = Int where it >= 0

// One thing that can be bought: a garment in one color and one size.
pub data Variant { color: Color, size: LabelSize, price: Dollars, full_price: Dollars, stock: Size }

pub fn Variant.is_on_sale(self) -> Bool { @price < @full_price }

pub data Garment {
  key id: Int,
  name: Text,
  style: Style,
  maker: Maker,
  fabric: Fabric,
  pattern: Pattern,
  variants: List<Variant>,
}

pub fn Garment.variant_in(self, color: Color, size: LabelSize) -> Variant? {
  @variants.first_where(variant => variant.color == color and variant.size == size)
}
