// What a weather station reports.
import ./geometry { Point }
import ./isobar { interval }

// The direction that the wind blows toward is in degrees clockwise from north.
pub data Wind { toward: Int = 0, knots: Int = 0 }

// How the wind goes with the pressure. Friction turns it this many degrees off the isobar, toward
// low pressure, and it's as strong as the slope is steep. The charts' winds are made by these and
// the tips read them back, so a change to either would change every chart.
pub const inflow_degrees = 15
pub const knots_per_hpa_per_km = 1300.0

pub fn Wind.is_calm(self) -> Bool { @knots < 3 }

// The pressure is in tenths of a hectopascal.
pub data Report { name: Text, at: Point, tenths: Int, wind: Wind = Wind {} }

pub spec fn Report.is_on_a_level(self) -> Bool { @tenths % (interval * 10) == 0 }

// There's at least one report, and each is either above or below every level.
pub spec fn are_decisive(reports: [Report]) -> Bool {
  not reports.is_empty() and every report in reports { not report.is_on_a_level() }
}

pub fn hectopascals(tenths: Int) -> Text { "{tenths / 10}.{tenths % 10}" }

pub fn Report.reading(self) -> Text { hectopascals(@tenths) }

expect hectopascals(9996) == "999.6" and hectopascals(10120) == "1012.0"
