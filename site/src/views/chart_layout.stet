// Where things go on the season's chart, in the units of its viewBox.
import ../rules/club { Fleet }
import ../rules/journeys { Journey, Stop }

const name_width = 170
const heading_height = 44
const row_height = 24
const band_padding = 14
const band_gap = 6
const least_width = 1300
const least_step = 110

// `rows` has the most sailors that each fleet ever held, and `step` is the distance between
// weekends.
pub type Layout { pub readonly columns: Int, rows: List<Int>, step: Int }

pub fn Layout.new(all: [Journey], weekends: Size) -> Layout {
  stops = all.flat_map(journey => journey.stops)
  rows =
    Fleet.all.map(fleet => stops.filter(it => it.fleet == fleet).map(it => it.row + 1).max() else 1)
  Layout {
    columns: weekends + 1,
    rows,
    step: max(least_step, (least_width - 2 * name_width) / weekends),
  }
}

pub fn Layout.width(self) -> Int { 2 * name_width + (@columns - 1) * @step }

pub fn Layout.height(self) -> Int { @top_of(:bronze) + @height_of(:bronze) }

pub fn Layout.height_of(self, fleet: Fleet) -> Int {
  max(@rows[Int(fleet)], 2) * row_height + band_padding
}

pub fn Layout.top_of(self, fleet: Fleet) -> Int {
  heading_height + Fleet.all[..Int(fleet)].sum(above => @height_of(above) + band_gap)
}

pub fn Layout.middle_of(self, fleet: Fleet) -> Int { @top_of(fleet) + @height_of(fleet) / 2 }

// A height near the middle of a fleet's band that no level track runs along.
pub fn Layout.between_rows_of(self, fleet: Fleet) -> Int {
  @top_of(fleet) + band_padding / 2 + @rows[Int(fleet)].ceil_div(2) * row_height
}

pub fn Layout.x(self, weekend: Int) -> Int { name_width + weekend * @step }

pub fn Layout.y(self, stop: Stop) -> Int {
  @top_of(stop.fleet) + (band_padding + row_height) / 2 + stop.row * row_height
}

// A path that leaves one point level, and arrives at the other level.
pub fn curve(x1: Int, y1: Int, x2: Int, y2: Int) -> Text {
  middle = (x1 + x2) / 2
  "M{x1} {y1}C{middle} {y1} {middle} {y2} {x2} {y2}"
}

// SVG has no ellipsis of its own, so a name is cut to about what fits beside the chart.
pub fn shortened(name: Str) -> Text {
  if name.size <= 20 { name } else { "{name.first_bytes(18)}…" }
}

expect shortened("Greta Halvorsen") == "Greta Halvorsen"
expect shortened("Wolfgang Oberhauser-Lindqvist") == "Wolfgang Oberhause…"
