// What's in the three fields, which of it is ignored, and what a change of unit does to it.
import ./bodies { Body, Measure }
import ./units { Unit }
import ./wording { listed }

// What's been typed stays in its field as it is, even while it isn't a measurement.
pub data Entries { body: Body, unit: Unit, typed: Map<Measure, Text> = Map() }

pub fn Entries.text(self, measure: Measure) -> Text {
  if @typed.get(measure) is some(text) { return text }
  if @body.get(measure) is some(length) { @unit.write(length) } else { "" }
}

pub fn Entries.is_ignored(self, measure: Measure) -> Bool {
  @body.get(measure) is none and not @text(measure).is_blank()
}

pub fn Entries.ignored(self) -> List<Measure> { Measure.all.filter(it => @is_ignored(it)) }

// As in "Chest and hips ignored. Enter 50 to 200 cm.", or none if no entry is ignored.
pub fn Entries.warning(self) -> Text? {
  ignored = @ignored()
  first = try ignored.first()
  names: List<Text> = ignored.map(it => if it == first { it.label } else { it.name })
  "{listed(names, "and")} ignored. Enter {@unit.accepts}."
}

// If an ignored entry makes sense in the new unit, that unit was likely meant all along, so every
// entry that it accepts keeps its number. Any other measurement is converted.
pub fn Entries.switched_to(self, unit: Unit) -> Entries {
  spec was_meant = any measure: Measure {
    @is_ignored(measure) and unit.read(@text(measure)) is not none
  }

  claim result.unit == unit
  claim every measure: Measure {
    if was_meant and unit.read(@text(measure)) is some(length) {
      result.body.get(measure) == length and result.text(measure) == @text(measure)
    } else if @body.get(measure) is some(length) {
      result.body.get(measure) == length and result.text(measure) == unit.write(length)
    } else {
      result.body.get(measure) is none
        and result.text(measure) == if @is_ignored(measure) { @text(measure) } else { "" }
    }
  }

  // Looking at good measurements in another unit never changes them, and no switch loses one.
  claim if every measure: Measure { not @is_ignored(measure) } { result.body == @body }
  claim every measure: Measure {
    if @body.get(measure) is not none { result.body.get(measure) is not none }
  }

  keeps_numbers = Measure.all.any(it => @is_ignored(it) and unit.read(@text(it)) is not none)
  kept = Measure.all.filter(
    it => @is_ignored(it) or (keeps_numbers and unit.read(@text(it)) is not none)
  )

  var body = @body
  for measure in Measure.all {
    if kept.has(measure) { body.set(measure, unit.read(@text(measure))) }
  }

  typed = Map.of(kept, measure => (measure, @text(measure)))

  // The kept entries are read in the new unit, and the others keep their lengths.
  prove every it: Measure {
    typed.get(it) == if kept.has(it) { some(@text(it)) } else { none }
  }

  prove every it: Measure {
    body.get(it) == if kept.has(it) { unit.read(@text(it)) } else { @body.get(it) }
  }

  Entries { body, unit, typed }
}
