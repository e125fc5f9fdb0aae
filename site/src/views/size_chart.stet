// A maker's chart for the measurements that matter to a garment, with the shopper's marked on it.
import fields
import extra/data_table
import ../rules/bodies { Measure }
import ../rules/charts
import ../rules/garments { Garment, LabelSize }
import ../state/measurements
import ../state/shop

data MeasureRow { measure: Measure }
MeasureRow is fields.Fields

pub view SizeChart(garment: Garment) {
  live unit = measurements.unit
  live fitting = shop.wanted.fitting(garment)
  live rows = Measure.all
    .filter(measure => bodies.depends_on(@fitting.cut, measure))
    .map(measure => MeasureRow { measure })
  live columns = [data_table.column("measure", "Body ({@unit.symbol})", sortable: false)]
    + LabelSize.all.map(size => data_table.column(size.name, size.label, has_data: false))
  live table = data_table.table(@rows, row => row.measure.name, @columns)

  <data_table.Table table={@table} label="Size chart" cards={false} class="quiet-table size-chart">
    view cell(row, field) {
      if LabelSize.from_name(field) is some(size) {
        span = charts.span(garment.maker, size, row.measure)
        range = "{@unit.write(span.least)}–{@unit.write(span.most)}"
        if @fitting.ease(size, row.measure) == :right { <mark>{range}</mark> } else { {range} }
      } else {
        {row.measure.label}
        if @fitting.length(row.measure) is some(length) {
          " " <mark>"you: {@unit.write(length)}"</mark>
        }
      }
    }
  </data_table.Table>
}
