// Says in a few words how a size would fit.
import ./garments { LabelSize }
import ./sizing { Ease, Fitting, Measure }

pub type Verdict = unknown | good | poor
pub data Note { verdict: Verdict, text: Text }

pub fn describe(fitting: Fitting, size: LabelSize) -> Note {
  claim (result.verdict == :unknown) == not fitting.is_measured()
  claim (result.verdict == :poor) == not sizing.is_wearable(fitting, size)
  claim result.text.starts_with("Fits") == (result.verdict == :good)
  claim result.text.starts_with("Too tight")
    == any measure: Measure { fitting.ease(size, measure) == :tight }
  claim (result.verdict == :poor)
    == (result.text.starts_with("Too tight") or result.text.starts_with("Too loose"))

  missing = Measure.all.filter(
    measure => sizing.depends_on(fitting.cut, measure) and fitting.length(measure) is none
  )
  if not fitting.is_measured() {
    return Note { verdict: :unknown, text: "Add your {names(missing, "or")} to check the fit" }
  }

  for (ease, verdict, words) in remarks {
    places = Measure.all.filter(measure => fitting.ease(size, measure) == ease)
    if not places.is_empty() {
      return Note { verdict, text: "{words} {names(places, "and")}" }
    }
  }

  panic("a measurement always has an ease")
}

// The worst comes first, and is the only one that's mentioned.
const remarks: List<(Ease, Verdict, Text)> = [
  (:tight, :poor, "Too tight at the"),
  (:loose, :poor, "Too loose at the"),
  (:roomy, :good, "Fits, with room at the"),
  (:right, :good, "Fits your"),
]

fn names(measures: [Measure], conjunction: Str) -> Text {
  words = measures.map(measure => measure.name)
  last = words.size - 1
  if last == 0 { words[0] } else { "{words[..last].join(", ")} {conjunction} {words[last]}" }
}
