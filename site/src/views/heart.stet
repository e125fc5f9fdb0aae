import icons { Icon }
import ../rules/products { Product }
import ../state/favorites

// on.press is called before the tray changes.
pub view Heart(product: Product, on.press) {
  <button
    class="icon"
    aria-label="Favorite {product.title()}"
    aria-pressed={favorites.has(product)}
    on.click={
      on.press()
      favorites.toggle(product)
    }
  >
    <Icon name={icons.heart}/>
  </button>
}
