const inches = Ruler { units: :inches, square: 1.5, allowance: 0.25 }
const centimeters = Ruler { units: :centimeters, square: 10, allowance: 0.75 }

test "a cutting size has the allowance on all four sides" {
  rect = Rect { left: 2, top: 1, right: 5, bottom: 2 }
  expect inches.size_text(inches.finished_size(rect)) == "4 1/2 × 1 1/2 in"
  expect inches.size_text(inches.cut_size(rect)) == "5 × 2 in"
  expect centimeters.size_text(centimeters.cut_size(rect)) == "31.5 × 11.5 cm"
}

test "lengths are read as decimals or fractions" {
  expect read_length("2") == 2 and read_length("0.75") == 0.75
  expect read_length("3/8") == 0.375 and read_length("1  1/16") == 1.0625
}

test "a length is refused unless it's exact and above zero" {
  text = each("", "0", "-1", "0/4", "1/0", "1/3", "0.00001", "1 2", "-1 1/2", "1/2/2", "two")
  expect read_length(text) is none
  expect read_length("9223372036854775807 1/2") is none
}

test "inches off the ruler's sixteenths are written as decimals" {
  expect inches.length_text(0.3) == "0.3 in" and inches.length_text(0.1875) == "3/16 in"
}

test "a length reads back as it's written" (steps: u32, sixteenths: u16, units: Units) {
  ruler = Ruler { ..inches, units }
  for length in [Length.units(Int(steps) + 1), Length.units((Int(sixteenths) + 1) * 625)] {
    expect read_length(ruler.number(length)) == length
  }
}
