import ./sizing { Body }

test "a note names the worst of the fit, and where that is" {
  fitting = Fitting { body: Body { chest: 900, waist: 780, hips: 1010 }, maker: :alder, cut: :full }
  expect describe(fitting, :s) == Note { verdict: :poor, text: "Too tight at the waist and hips" }
  expect describe(fitting, :m) == Note { verdict: :good, text: "Fits, with room at the chest" }
  expect describe(fitting, :l) == Note { verdict: :poor, text: "Too loose at the chest" }
}

test "a note says only what was measured" {
  fitting = Fitting { body: Body { chest: 950 }, maker: :alder, cut: :full }
  expect describe(fitting, :m).text == "Fits your chest"
  expect describe(Fitting { ..fitting, cut: :bottom }, :m)
    == Note { verdict: :unknown, text: "Add your waist or hips to check the fit" }
}
