// What a weather station reports.
import ./geometry { Point }

// The direction that the wind blows toward is in degrees clockwise from north.
pub data Wind { toward: Int = 0, knots: Int = 0 }

pub fn Wind.is_calm(self) -> Bool { @knots < 3 }

// The pressure is in tenths of a hectopascal.
pub data Report { name: Text, at: Point, tenths: Int, wind: Wind = Wind {} }

pub fn hectopascals(tenths: Int) -> Text { "{tenths / 10}.{tenths % 10}" }

pub fn Report.reading(self) -> Text { hectopascals(@tenths) }

expect hectopascals(9996) == "999.6" and hectopascals(10120) == "1012.0"
