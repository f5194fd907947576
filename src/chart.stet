// Bars on a logarithmic scale, since deviations run over many powers of ten.
import printf

// This keeps the whole report within 80 columns.
const width = 22

const partial_blocks: List<Text> = ["", "▏", "▎", "▍", "▌", "▋", "▊", "▉"]

// The powers of ten at the left and right ends.
pub type Scale { low: Int, high: Int } where low < high

// Returns none if no value is above zero, which leaves nothing to draw.
pub fn Scale.around(values: [F64]) -> Scale? {
  powers = values.filter(value => value > 0.0).map(value => {
    value.log10().floor().to_int() else panic("a deviation is finite")
  })

  Scale { low: try powers.min(), high: (try powers.max()) + 1 }
}

pub fn Scale.heading(self) -> Text {
  left = power_of_ten(@low)
  right = power_of_ten(@high)
  "{left} log scale".pad_end(width - right.size) + right
}

fn power_of_ten(power: Int) -> Text { printf.format_double(F64(10).powi(power), 'e', 0) }

// Zero has no bar, and any other value has at least a sliver.
pub fn Scale.bar(self, value: F64) -> Text {
  if value == 0.0 { return "" }
  share = (value.log10() - F64(@low)) / F64(@high - @low)
  eighths = (share * F64(8 * width)).round().to_int_clamped(1, 8 * width)
  "█".repeat(eighths / 8) + partial_blocks[eighths % 8]
}
