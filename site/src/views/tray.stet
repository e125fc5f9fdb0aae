// The favorites, along the bottom of the window.
import ../art/drawing { Drawing }
import ../state/favorites
import ../state/place

pub view Tray() {
  <section class="tray" aria-label="Favorites">
    <ul>
      for product in favorites.all key product.sku().code() {
        <li>
          <button
            class="plain backdrop"
            aria-label="Open {product.title()}"
            data-tip={product.title()}
            on.click={place.open_details(product.sku())}
          >
            <Drawing garment={product.garment} color={product.variant.color}/>
          </button>
        </li>
      }
    </ul>
    <button class="primary" on.click={place.open_comparison()}>
      "Compare {favorites.all.size}"
    </button>
  </section>
}
