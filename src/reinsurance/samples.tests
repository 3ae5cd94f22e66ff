// Short ways to write the tests' inputs.

import unicode
import ./layers { Layer, Limit }
import ./losses { Building, Region }
import ./money { Pesos, Share }
import ./names { Name }
import ./placement { Line, Placement }

pub fn house(id: Name, loss: Pesos, region: Region = :maule) -> Building {
  Building { id, region, occupancy: :residential, loss }
}

pub fn placed_with(reinsurer: Name, share: Share = 100) -> Placement { [Line { reinsurer, share }] }

pub fn layer(limit: Limit, attachment: Pesos, placed: Share = 100) -> Layer {
  Layer { attachment, limit, placement: placed_with("A", placed) }
}

// Every character that has one of these Unicode properties.
pub fn chars_with(properties: [Str]) -> List<Char> {
  var chars = List<Char>()
  for property in properties {
    ranges = unicode.property_ranges(property) else panic("Unicode defines it")
    for range in ranges.chunks(2) {
      for code in range[0]..=range[1] {
        chars.push(Char.of(u32(code)) else panic("it isn't a surrogate"))
      }
    }
  }

  chars
}

// These print as nothing, though Unicode calls them neither spaces nor ignorable.
pub const blank_symbols: List<Char> = ['\u{2800}', '\u{fffc}', '\u{1d159}']
