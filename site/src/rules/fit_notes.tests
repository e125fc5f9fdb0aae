import ./sizing { Body, Cut, Millimeters }

test "a note names the worst of the fit, and where that is" {
  fitting = Fitting { body: Body { chest: 900, waist: 780, hips: 1010 }, maker: :alder, cut: :full }
  expect describe(fitting, :s) == Note { verdict: :poor, text: "Too tight at the waist and hips" }
  expect describe(fitting, :m) == Note { verdict: :good, text: "Fits, with room at the chest" }
  expect describe(fitting, :l) == Note { verdict: :poor, text: "Too loose at the chest" }
}

test "a note says only what was measured" {
  fitting = Fitting { body: Body { chest: 950 }, maker: :alder, cut: :full }
  expect describe(fitting, :m).text == "Fits your chest"
  expect describe(Fitting { ..fitting, cut: :bottom }, :m)
    == Note { verdict: :unknown, text: "Add your waist or hips to check the fit" }
}

test "a note changes at the very millimeter where the fit does" {
  // An M at Alder & Ash is for a chest of 92 to 98 cm.
  (chest, text) = each(
    (859, "Too loose at the chest"),
    (860, "Fits, with room at the chest"),
    (919, "Fits, with room at the chest"),
    (920, "Fits your chest"),
    (980, "Fits your chest"),
    (981, "Too tight at the chest"),
  )
  expect describe(Fitting { body: Body { chest }, maker: :alder, cut: :top }, :m).text == text
}

test "a note names just the places that matter and fit worst" {
  // Each list runs from not given, through right, roomy and loose, to tight, in that same M.
  chests: List<Millimeters?> = [none, 950, 900, 800, 1100]
  waists: List<Millimeters?> = [none, 800, 750, 600, 1100]
  hips: List<Millimeters?> = [none, 1000, 950, 800, 1100]
  openings = ["Add your", "Fits your", "Fits, with room", "Too loose", "Too tight"]

  ranks = [each(0..5), each(0..5), each(0..5)]
  (cut, from, to) = each((Cut.top, 0, 2), (Cut.bottom, 1, 3), (Cut.full, 0, 3))
  body = Body { chest: chests[ranks[0]], waist: waists[ranks[1]], hips: hips[ranks[2]] }
  text = describe(Fitting { body, maker: :alder, cut }, :m).text
  worst = ranks[from..to].max() else panic("every cut has measurements")
  expect text.starts_with(openings[worst])
  for i, place in ["chest", "waist", "hips"] {
    expect text.contains(place) == (from <= i < to and ranks[i] == worst)
  }
}
