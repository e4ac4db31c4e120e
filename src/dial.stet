// Frequencies in steps of 0.01 MHz, as they're printed.
import big { Integer }

// The options put no bound on a frequency, so an Int wouldn't hold every one.
pub data Step { hundredths: Integer }

pub fn Step.printed(self) -> Text {
  digits = @hundredths.decimal().pad_start(3, '0')
  "{digits[..digits.size - 2]}.{digits[digits.size - 2..]}"
}

pub fn Step.next(self) -> Step { Step { hundredths: @hundredths.add_int(1) } }

// Judges a step as `--frequency` would read it back. Multiplying the limit by 100 could be a step
// off, since 4.35 * 100 is 434.99999999999994.
pub fn Step.is_within(self, limit_mhz: F64) -> Bool {
  @printed().to_float() is some(mhz) and mhz <= limit_mhz
}

// Returns the highest step that's within the limit, which is 0.00 for a limit under 0.01 MHz.
pub fn round_down(limit_mhz: F64) -> Step {
  claim result.hundredths.value() == 0 or result.is_within(limit_mhz)
  claim not result.next().is_within(limit_mhz)

  var low = Step { hundredths: Integer.from_int(0) }, high = low.next()
  while high.is_within(limit_mhz) {
    doubled = Step { hundredths: high.hundredths.mul_int(2) }
    low = replace(edit high, doubled)
  }

  while high != low.next() {
    middle = Step { hundredths: low.hundredths.add(high.hundredths).shr(1) }
    if middle.is_within(limit_mhz) { low = middle } else { high = middle }
  }

  low
}
