// The units that labels use. Inside the program every weight is in milligrams and every volume is
// in liters, so a weight over a volume is in mg/L, which growers call ppm.
import ./ratio { Ratio }

pub type Measure = weight | volume

// `size` is in milligrams or liters.
pub data Amount { measure: Measure, size: Ratio }

pub fn Amount.times(self, factor: Ratio) -> Amount {
  Amount { measure: @measure, size: @size.times(factor) }
}

// Returns one of the unit with this name, which is in lower case.
pub fn named(name: Str) -> Amount? {
  match name {
    "ml" | "cc" => liters(Ratio(1, 1000))
    "l" | "liter" | "liters" | "litre" | "litres" => liters(Ratio(1))
    "tsp" | "teaspoon" | "teaspoons" => part_of_gallon(768)
    "tbsp" | "tablespoon" | "tablespoons" => part_of_gallon(256)
    "fl oz" => part_of_gallon(128)
    "cup" | "cups" => part_of_gallon(16)
    "qt" | "quart" | "quarts" => part_of_gallon(4)
    "gal" | "gallon" | "gallons" => part_of_gallon(1)
    "mg" => milligrams(Ratio(1))
    "g" | "gram" | "grams" => milligrams(Ratio(1000))
    "kg" => milligrams(Ratio(1_000_000))
    "wt oz" => part_of_pound(16)
    "lb" | "lbs" | "pound" | "pounds" => part_of_pound(1)
    else => none
  }
}

pub fn liters(take size: Ratio) -> Amount { Amount { measure: :volume, size } }

pub fn milligrams(take size: Ratio) -> Amount { Amount { measure: :weight, size } }

// The US gallon and the pound have these sizes by definition.
fn part_of_gallon(parts: u16) -> Amount { liters(Ratio(3_785_411_784, 1_000_000_000 * u64(parts))) }

fn part_of_pound(parts: u16) -> Amount { milligrams(Ratio(45_359_237, 100 * u64(parts))) }
