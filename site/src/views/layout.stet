// Where the records and arrows go in the drawing.
import math { tau }
import ../puzzles/rack { Rack }
import ../rules/jukebox { Arrow }

// Neighbors are all this far apart, so one arrow shape fits everywhere.
const spacing = 236.0
const margin = 84.0
const lane_offset = 22.0

pub data Point { x: F64, y: F64 }
pub data Layout { width: F64, height: F64, centers: List<Point> }

// The middle of an arrow, and how far it's turned clockwise from pointing right.
pub data Pose { x: F64, y: F64, degrees: F64 }

// For a phone, an upright layout turns the rack's rows into columns.
pub fn Layout.of(rack: Rack, is_upright: Bool) -> Layout {
  centers = rack.slots().map(slot => {
    along = margin + F64(slot.column) * spacing / 2.0
    across = margin + (F64(slot.row) * spacing * (tau / 6.0).sin()).round()
    if is_upright { Point { x: across, y: along } } else { Point { x: along, y: across } }
  })

  Layout {
    width: margin + (centers.map(center => center.x).max() else margin),
    height: margin + (centers.map(center => center.y).max() else margin),
    centers,
  }
}

// Where arrows run both ways, each keeps to its right.
pub fn Layout.pose(self, arrow: Arrow, is_two_way: Bool) -> Pose {
  (from, to) = (@centers[arrow.from], @centers[arrow.to])
  angle = (to.y - from.y).atan2(to.x - from.x)
  offset = if is_two_way { lane_offset } else { 0.0 }
  Pose {
    x: ((from.x + to.x) / 2.0 - offset * angle.sin()).round(),
    y: ((from.y + to.y) / 2.0 + offset * angle.cos()).round(),
    degrees: (angle / tau * 360.0).round(),
  }
}
