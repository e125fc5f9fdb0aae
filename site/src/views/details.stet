// The dialog about one garment.
import widgets/dialog
import ../art/drawing { Drawing }
import ../rules/products { Product }
import ../state/place
import ./heart { Heart }
import ./parts { CloseButton, FitNote, Price, Stock }
import ./size_chart { SizeChart }
import ./stock_grid { StockGrid }

pub view Details(product: Product) {
  live garment = product.garment
  live variant = product.variant

  <dialog.Dialog class="details" aria-label={@garment.name} on.close={place.close_details()}>
    <CloseButton on.click={place.close_details()}/>
    <div class="halves">
      <div class="picture backdrop"><Drawing garment={@garment} color={@variant.color}/></div>
      <div class="facts">
        <hgroup>
          <h2>{@garment.name}</h2>
          <p>"{@garment.pattern.label} {@garment.fabric.name}, by {@garment.maker.label}"</p>
        </hgroup>
        <div class="summary" aria-live="polite">
          <span class="large"><Price variant={@variant}/></span>
          <div>
            <p>"{@variant.color.label}, {@variant.size.label} · " <Stock variant={@variant}/></p>
            <FitNote garment={@garment} size={@variant.size}/>
          </div>
          if @variant.stock > 0 { <Heart product={product}/> }
        </div>
        <section>
          <h3>"Every color and size"</h3>
          <StockGrid product={product}/>
        </section>
        <section>
          <h3>"{@garment.maker.label}'s size chart"</h3>
          <SizeChart garment={@garment}/>
        </section>
      </div>
    </div>
  </dialog.Dialog>
}
