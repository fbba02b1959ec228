import json { Json }
import ./deck { Width }
import ./ground { Degrees }

pub type Tenths = Decimal(1)

pub const slowest_mph: Tenths = 0.5
pub const fastest_mph: Tenths = 20.0
pub type Mph = Tenths where slowest_mph <= it <= fastest_mph

pub data Mower { key id: Int, name: Text, width: Width, speed: Mph, slope_limit: Degrees }
Mower is Json

pub fn Mower.title(self) -> Text { "{@name} ({@width} in)" }
