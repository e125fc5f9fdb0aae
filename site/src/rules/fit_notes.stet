// Says in a few words how a size would fit, or why none would.
import ./bodies { Measure }
import ./charts
import ./fittings { Ease, Fitting, is_tight }
import ./garments { LabelSize }
import ./units { Unit }
import ./wording { listed }

pub type Verdict = unknown | good | loose | poor
pub data Note { verdict: Verdict, text: Text }

pub fn describe(fitting: Fitting, size: LabelSize, unit: Unit) -> Note {
  claim (result.verdict == :unknown) == not fitting.is_measured()
  claim (result.verdict == :poor) == not fitting.accepts(size)
  claim result.text.starts_with("Fits") == (result.verdict == :good)
  claim result.text.starts_with("Loose by") == (result.verdict == :loose)
  claim (result.verdict == :loose)
    == (fitting.accepts(size) and any measure: Measure { fitting.ease(size, measure) == :loose })
  claim result.text.starts_with("Too tight")
    == any measure: Measure { fitting.ease(size, measure) == :tight }
  claim (result.verdict == :poor)
    == (result.text.starts_with("Too tight") or result.text.starts_with("Too loose"))

  missing = Measure.all.filter(
    measure => bodies.depends_on(fitting.cut, measure) and fitting.length(measure) is none
  )
  if not fitting.is_measured() {
    return Note { verdict: :unknown, text: "Add your {names(missing, "or")} to check the fit" }
  }

  for (ease, verdict, words) in remarks {
    places = Measure.all.filter(measure => fitting.ease(size, measure) == ease)
    if not places.is_empty() {
      rest = if ease == :loose {
        amounts(fitting, size, places, unit)
      } else {
        names(places, "and")
      }

      return Note { verdict, text: "{words} {rest}" }
    }
  }

  panic("a measurement always has an ease")
}

// The worst comes first, and is the only one that's mentioned.
const remarks: List<(Ease, Verdict, Text)> = [
  (:tight, :poor, "Too tight at the"),
  (:too_loose, :poor, "Too loose at the"),
  (:loose, :loose, "Loose by"),
  (:roomy, :good, "Fits, with room at the"),
  (:right, :good, "Fits your"),
]

// The size that comes nearest for someone who has none, and where it goes wrong.
data Misfit { size: LabelSize, ease: Ease, places: List<Measure> }

fn misfit(fitting: Fitting) -> Misfit {
  claim result.places.is_empty() == any size: LabelSize { fitting.accepts(size) }
  claim every measure: Measure {
    result.places.has(measure) == (fitting.ease(result.size, measure) == result.ease)
  }

  claim if every size: LabelSize { is_tight(fitting, size) } {
    result.ease == :tight and result.size == :xxxl
  } else {
    result.ease == :too_loose and not is_tight(fitting, result.size)
  }

  claim every size: LabelSize { Int(size) >= Int(result.size) or is_tight(fitting, size) }

  proof charts.charts_rise(fitting.maker)
  (size, ease): (LabelSize, Ease) = if fitting.smallest_not_tight() is some(it) {
    (it, :too_loose)
  } else {
    (:xxxl, :tight)
  }

  Misfit { size, ease, places: Measure.all.filter(measure => fitting.ease(size, measure) == ease) }
}

// Returns none if there is a size.
pub fn why_no_size(fitting: Fitting, unit: Unit) -> Text? {
  claim (result is none) == any size: LabelSize { fitting.accepts(size) }

  Misfit { size, ease, places } = misfit(fitting)
  if places.is_empty() { return none }
  if ease == :tight {
    return "{size.label} is too tight at the {names(places, "and")}"
  }

  "{size.label} would be loose by {amounts(fitting, size, places, unit)}"
}

// As in "9 cm at the chest and 11 cm at the hips".
fn amounts(fitting: Fitting, size: LabelSize, places: [Measure], unit: Unit) -> Text {
  phrases = places.map(measure => {
    spare = fitting.spare(size, measure) else panic("only a measured place is loose")
    "{unit.with_symbol(spare)} at the {measure.name}"
  })

  listed(phrases, "and")
}

fn names(measures: [Measure], conjunction: Str) -> Text {
  listed(measures.map(measure => measure.name), conjunction)
}
