import json { Json }
import ./deck { Width }
import ./ground { Degrees }

pub type Tenths = Decimal(1)
pub type Mph = Tenths where 0.5 <= it <= 20.0, "A speed is from 0.5 to 20 mph."

pub data Mower { key id: Int, name: Text, width: Width, speed: Mph, slope_limit: Degrees }
Mower is Json

pub fn Mower.title(self) -> Text { "{@name} ({@width} in)" }
