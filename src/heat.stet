// Turns a number of attempts into a color.
import extra/tui { Color }
import ./palette

// A color, and the fewest attempts that get it.
pub data Band { least: Int, color: Color }

pub type Scale { pub readonly bands: List<Band> }

// The bands grow by a ratio, so that a rare route and a busy one can both be seen.
pub fn Scale.up_to(peak: Int) -> Scale {
  count = peak.clamp(1, palette.heat.size)
  var bands = List<Band>(), least = 0
  for step in 0..count {
    even = F64(max(peak, 1)).pow(F64(step) / F64(count)).round()
    least = max(least + 1, even.to_int() else panic("it's no more than the peak"))

    // With fewer bands than colors, they're spread out and end at the lightest.
    bands.push(Band { least, color: palette.heat[(step + 1) * palette.heat.size / count - 1] })
  }

  Scale { bands }
}

pub fn Scale.color(self, attempts: Int) -> Color {
  require attempts >= 1

  (@bands.last_where(band => band.least <= attempts) else panic("the first band is 1")).color
}
