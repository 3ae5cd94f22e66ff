// Short ways to write the tests' inputs.

import ./layers { Layer, Limit }
import ./losses { Building, Region }
import ./money { Pesos, Share }
import ./names { Name }
import ./placement { Line, Placement }

pub fn house(id: Name, loss: Pesos, region: Region = :maule) -> Building {
  Building { id, region, occupancy: :residential, loss }
}

pub fn placed_with(reinsurer: Name, share: Share = 100) -> Placement { [Line { reinsurer, share }] }

pub fn layer(limit: Limit, attachment: Pesos, placed: Share = 100) -> Layer {
  Layer { attachment, limit, placement: placed_with("A", placed) }
}
