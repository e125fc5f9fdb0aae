// A maker's chart for the measurements that matter to a garment, with the shopper's marked on it.
import ../rules/bodies { Measure }
import ../rules/charts
import ../rules/garments { Garment, LabelSize }
import ../state/measurements
import ../state/shop
import ./cross_table { CrossTable }

pub view SizeChart(garment: Garment) {
  live unit = measurements.unit
  live fitting = shop.wanted.fitting(garment)

  <CrossTable
    label="Size chart"
    corner="Body ({@unit.symbol})"
    rows={Measure.all.filter(measure => bodies.depends_on(@fitting.cut, measure))}
    row_id={measure => measure.name}
    columns={LabelSize.all}
    column_id={size => size.name}
    column_label={size => size.label}
    class="quiet-table size-chart"
  >
    view heading(measure) {
      {measure.label}
      if @fitting.length(measure) is some(length) {
        " " <mark>"you: {@unit.write(length)}"</mark>
      }
    }
    view cell(measure, size) {
      span = charts.span(garment.maker, size, measure)
      range = "{@unit.write(span.least)}–{@unit.write(span.most)}"
      if @fitting.ease(size, measure) == :right { <mark>{range}</mark> } else { {range} }
    }
  </CrossTable>
}
