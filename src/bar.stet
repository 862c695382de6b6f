// A drawing's scale bar.
import ./fraction { Fraction, power_of_ten }

const longest = 50

// `length` is in millimetres of the page.
pub data Bar { label: Text, length: Fraction }

// One unit takes `unit_length` millimetres of the page.
pub fn Bar.new(unit: Str, unit_length: Fraction) -> Bar {
  require unit_length.numerator.sign() > 0

  ten = Fraction.whole(10)
  var step = Fraction.whole(1), places: Size = 0
  while not fits(step, unit_length) {
    places += 1
    step.denominator = step.denominator.mul_int(10)
  }

  while fits(step.times(ten), unit_length) { step = step.times(ten) }

  choices = [5, 2].map(digit => step.times(Fraction.whole(digit)))
  units = choices.first_where(units => fits(units, unit_length)) else step
  Bar { label: "{units.decimal(places)} {unit}", length: units.times(unit_length) }
}

fn fits(units: Fraction, unit_length: Fraction) -> Bool {
  units.times(unit_length).compare(Fraction.whole(longest)) <= 0
}
