import ../light/space { Vec, vec }
import ../light/target { Thing }
import ../light/vessel { Liquid }

// Amounts of red, green and blue light. A screen's levels are taken to be their square roots.
pub type Color = Vec

pub const white: Color = vec(1, 1, 1)
pub const black: Color = vec(0, 0, 0)

pub fn color(hex: Int) -> Color {
  levels = vec(F64(hex >> 16), F64((hex >> 8) & 255), F64(hex & 255)) / 255.0
  levels.times(levels)
}

pub fn screen_level(amount: F64) -> u8 { u8((amount.sqrt() * 255.0 + 0.5).to_int_clamped(0, 255)) }

// The color that each liquid gives to white light.
pub table liquid_hex(liquid: Liquid) -> Int {
  :water   => 0xdcf3ff
  :mint    => 0x9fecb4
  :curacao => 0x86ccf8
  :rose    => 0xfcaec0
  :honey   => 0xfbc95c
}

pub table thing_hex(thing: Thing) -> Int {
  :straw  => 0xf0222e
  :cherry => 0xc80f2a
  :coin   => 0xe08a2e
  :marble => 0x5a34d8
}
