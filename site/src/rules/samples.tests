// Values for the rules' tests, and a catalog that's small enough to work out answers by hand.
import ./bodies { Body, Cut }
import ./fittings { Fitting }
import ./garments { Color, Dollars, Garment, LabelSize, Maker, Style, Variant }
import ./rooms { Leeway }

pub fn variant(color: Color, size: LabelSize, price: Dollars = 50, stock: Size = 5) -> Variant {
  Variant { color, size, price, full_price: max(price, 50), stock }
}

pub fn garment(id: Int, style: Style, maker: Maker, variants: List<Variant>) -> Garment {
  Garment {
    id,
    name: "Sample {style.label}",
    style,
    maker,
    fabric: :cotton,
    pattern: :plain,
    variants,
  }
}

pub fn fitting_for(
  body: Body,
  cut: Cut,
  maker: Maker = :alder,
  leeway: Leeway = Leeway {},
) -> Fitting {
  Fitting { body, leeway, maker, cut }
}

pub fn small_catalog() -> List<Garment> {
  [
    // It comes in blue and it comes in medium, but the blue one is only in small.
    garment(1, :crew_tee, :alder, [variant(:blue, :s, price: 30), variant(:red, :m)]),
    garment(2, :oxford, :kinu, [
      variant(:blue, :m, price: 80),
      variant(:blue, :l),
      variant(:red, :l),
    ]),
    // Its blue medium has sold out.
    garment(3, :wide_pants, :alder, [variant(:blue, :m, stock: 0), variant(:green, :m, price: 60)]),
    garment(4, :sundress, :odile, [variant(:red, :s, stock: 0)]),
    garment(5, :tank, :odile, []),
  ]
}
