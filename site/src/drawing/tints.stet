// The colors of hot and cold rock.
import colors { Color }

pub const ember = colors.rgb(255, 122, 26)
pub const white_hot = colors.rgb(255, 240, 190)
pub const shallows = colors.rgb(110, 190, 210)
pub const deep_sea = colors.rgb(18, 38, 49)
pub const crust = colors.rgb(26, 20, 18)
pub const chalk = colors.rgb(255, 248, 236)
const dull_red = colors.rgb(84, 18, 16)

// Writes a color as #rrggbb. By itself, a Color prints with its opacity too.
pub fn hex(color: Color) -> Text { "#{(color.rgba >> 8).hex(6)}" }

pub fn mix(from: Color, to: Color, part: F64) -> Color {
  colors.rgb(
    mix_channel(from.red(), to.red(), part),
    mix_channel(from.green(), to.green(), part),
    mix_channel(from.blue(), to.blue(), part),
  )
}

fn mix_channel(from: u8, to: u8, part: F64) -> u8 {
  u8((F64(from) + (F64(to) - F64(from)) * part).round().to_int_clamped(0, 255))
}

// Land that's as crowded as the average is orange. At eight times that it's white, and at an eighth
// it's dull red.
pub fn molten(crowding: F64) -> Color {
  heat = crowding.clamp(0.125, 8.0).log2() / 3.0
  if heat < 0.0 { mix(ember, dull_red, -heat) } else { mix(ember, white_hot, heat) }
}

expect hex(deep_sea) == "#122631" and hex(colors.rgb(0, 0, 255)) == "#0000ff"
expect [0.0, 1.0, 100.0].map(it => molten(it)) == [dull_red, ember, white_hot]
expect mix(colors.rgb(0, 0, 255), colors.rgb(100, 20, 55), 0.25) == colors.rgb(25, 5, 205)
