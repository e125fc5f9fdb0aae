import icons { Icon }
import ../rules/products { Product }
import ../state/favorites

pub view Heart(product: Product) {
  <button
    class="icon"
    aria-label="Favorite {product.title()}"
    aria-pressed={favorites.has(product)}
    on.click={favorites.toggle(product)}
  >
    <Icon name={icons.heart}/>
  </button>
}
