// Draws a garment in any color, from its style, its fabric and its pattern.
import ../rules/garments { Color, Fabric, Garment, Pattern, Style }
import ./bottoms
import ./full_length
import ./pieces { Piece }
import ./tops

table pieces_of(style: Style) -> List<Piece> {
  :crew_tee      => tops.crew_tee
  :v_neck        => tops.v_neck
  :tank          => tops.tank
  :oxford        => tops.oxford
  :camp_shirt    => tops.camp_shirt
  :sweater       => tops.sweater
  :turtleneck    => tops.turtleneck
  :cardigan      => tops.cardigan
  :hoodie        => tops.hoodie
  :raglan        => tops.raglan
  :chore_jacket  => tops.chore_jacket
  :bomber        => tops.bomber
  :trench        => full_length.trench
  :duffle        => full_length.duffle
  :sundress      => full_length.sundress
  :shirt_dress   => full_length.shirt_dress
  :tiered_dress  => full_length.tiered_dress
  :overalls      => full_length.overalls
  :pleated_skirt => bottoms.pleated_skirt
  :button_skirt  => bottoms.button_skirt
  :tapered_pants => bottoms.tapered_pants
  :wide_pants    => bottoms.wide_pants
  :cuffed_shorts => bottoms.cuffed_shorts
  :easy_shorts   => bottoms.easy_shorts
}

// textiles.stet defines these fills.
table print_of(pattern: Pattern, is_on_pale: Bool) -> Literal? {
  :plain   | _     => none
  :striped | true  => "url(#striped-dark)"
  :striped | false => "url(#striped-light)"
  :checked | true  => "url(#checked-dark)"
  :checked | false => "url(#checked-light)"
  :dotted  | true  => "url(#dotted-dark)"
  :dotted  | false => "url(#dotted-light)"
  :floral  | true  => "url(#floral-dark)"
  :floral  | false => "url(#floral-light)"
}

table weave_of(fabric: Fabric) -> Literal {
  :cotton   => "url(#weave-cotton)"
  :linen    => "url(#weave-linen)"
  :wool     => "url(#weave-wool)"
  :denim    => "url(#weave-denim)"
  :corduroy => "url(#weave-corduroy)"
  :silk     => "url(#weave-silk)"
}

pub view Drawing(garment: Garment, color: Color) {
  <svg
    class="drawing"
    viewBox="-100 0 200 200"
    role="img"
    aria-label="{garment.name} in {color.name}"
    style.color={color.paint}
  >
    for i, piece in pieces_of(garment.style) key i {
      <path class="ink-{piece.ink.name}" d={piece.path}/>
      if piece.ink == :cloth {
        if print_of(garment.pattern, color.is_pale) is some(print) {
          <path class="print" d={piece.path} fill={print}/>
        }
        <path d={piece.path} fill={weave_of(garment.fabric)}/>
      }
    }
  </svg>
}
