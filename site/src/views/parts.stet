// Small things that several views draw.
import icons { Icon }
import ../rules/garments { Color, Garment, LabelSize, Variant }
import ../rules/fit_notes
import ../state/measurements
import ../state/shop

const low_stock = 3

pub view Swatch(color: Color) {
  <span class="swatch" style.background-color={color.paint}></span>
}

pub view Price(variant: Variant) {
  <span class="price">
    <strong class.reduced={variant.is_on_sale()}>"${variant.price}"</strong>
    if variant.is_on_sale() {
      <s><span class="sr-only">" was "</span>"${variant.full_price}"</s>
    }
  </span>
}

pub view Stock(variant: Variant) {
  if variant.stock == 0 {
    <span class="stock low">"Sold out"</span>
  } else if variant.stock <= low_stock {
    <span class="stock low">"Only {variant.stock} left"</span>
  } else {
    <span class="stock">"{variant.stock} in stock"</span>
  }
}

pub view FitNote(garment: Garment, size: LabelSize) {
  live note = fit_notes.describe(shop.wanted.fitting(garment), size, measurements.unit)

  <span class="fit fit-{@note.verdict.name}">{@note.text}</span>
}

pub view CloseButton(...button) {
  <button class="close icon ghost" aria-label="Close" ...><Icon name={icons.x}/></button>
}
