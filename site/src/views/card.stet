import ../art/drawing { Drawing }
import ../rules/garments { LabelSize, Variant }
import ../rules/products { Product }
import ../rules/results { Listing }
import ../rules/showing { Choice }
import ../state/favorites
import ../state/place
import ../state/shop
import ./heart { Heart }
import ./parts { FitNote, Price, Stock, Swatch }

// A card's first control is its picture.
pub fn picture_id(garment_id: Int) -> HtmlName { "picture-{garment_id}" }

// All that a card says is about one variant, and it only offers others that match as well.
pub view Card(listing: Listing) {
  live garment = listing.garment
  live choice = shop.choices.get(@garment.id) else Choice {}
  live shown = showing.card_variant(listing, @choice, shop.order, favorites.skus)
  live product = Product { garment: @garment, variant: @shown }

  <li class="garment">
    <button
      id={picture_id(@garment.id)}
      class="picture backdrop plain"
      aria-label="Details of {@garment.name}"
      on.click={place.open_details(@product.sku())}
    >
      <Drawing garment={@garment} color={@shown.color}/>
    </button>
    // A press counts as a choice, or the card would jump when its favorite left the tray.
    <div class="heart">
      <Heart product={@product} on.press={shop.choose(@garment.id, Choice.of(@shown))}/>
    </div>
    <div class="line">
      <h3>{@garment.name}</h3>
      <Price variant={@shown}/>
    </div>
    <p class="line muted">
      <span class="variant">
        "{@garment.maker.label} · {@shown.color.label}, {@shown.size.label}"
      </span>
      <Stock variant={@shown}/>
    </p>
    if not shop.wanted.body.is_empty() { <FitNote garment={@garment} size={@shown.size}/> }
    <Colors listing={listing} choice={@choice} shown={@shown}/>
    <div class="size-row">
      <Sizes listing={listing} shown={@shown}/>
      if listing.is_size_up(@shown) { <span class="size-up badge">"One size up"</span> }
    </div>
  </li>
}

view Colors(listing: Listing, choice: Choice, shown: Variant) {
  live id = listing.garment.id

  <div class="colors" role="radiogroup" aria-label="Color of {listing.garment.name}">
    for color in showing.colors_of(listing.matches) {
      <label class="choice" data-tip={color.label}>
        <input
          type="radio"
          name="color-{@id}"
          aria-label="Show {listing.garment.name} in {color.name}"
          checked={color == shown.color}
          on.change={shop.choose(@id, choice.with_color(color, shown))}
        />
        <Swatch color={color}/>
      </label>
    }
  </div>
}

view Sizes(listing: Listing, shown: Variant) {
  live id = listing.garment.id

  <div class="sizes" role="radiogroup" aria-label="Size of {listing.garment.name}">
    for size in LabelSize.all
        if listing.matches.any(it => it.color == shown.color and it.size == size) {
      <label class="choice">
        <input
          type="radio"
          name="size-{@id}"
          aria-label="Show {listing.garment.name} in {size.label}"
          checked={size == shown.size}
          on.change={shop.choose(@id, Choice.of_size(size, shown))}
        />
        {size.label}
      </label>
    }
  </div>
}
