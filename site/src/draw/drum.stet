// The paper drum, with the ink wrapped round it.
import math { pi, tau }
import ../rules/events { samples_per_day }
import ../rules/pen { Pose }
import ./brush { Box, Brush, Point, box }
import ./colors { brass_bar, iron_bar }
import ./linkage { nib_rise, nib_x, rest_y, table_top }

pub const turns_per_day = 4
pub const samples_per_turn = samples_per_day / turns_per_day

const drum_x = 822.0
const radius = 104.0
const paper_height = 204.0
const top_margin = 54.0
const rulings = 36

// During a day, the drum climbs its screw by this much in each turn, so the ink spirals down it.
const pitch = 24.0

// `poses` are the latest ones, and the last of them is at `sample`.
pub fn draw_drum(brush: Brush, poses: [Pose], sample: Int, is_climbing: Bool) {
  climb = if is_climbing { pitch } else { 0.0 }
  top = rest_y - top_margin - climb * turns(sample)
  paper = box(drum_x - radius, top, 2.0 * radius, paper_height)
  draw_screw(brush)
  brush.blend(paper, ["#a89d80", "#f3ebd3", colors.paper, colors.paper, "#e6dcc0", "#8f856b"])
  draw_rulings(brush, paper, turns(sample))
  draw_ink(brush, poses, climb)
  for y in [paper.y - 8.0, paper.bottom()] {
    brush.blend(box(paper.x - 4.0, y, paper.width + 8.0, 8.0), brass_bar, radius: 3.0)
  }
}

fn turns(samples: Int) -> F64 { F64(samples) / F64(samples_per_turn) }

// Where the paper is that passed the nib so many turns ago, unless it's round the back.
fn paper_x(turns_ago: F64) -> F64? {
  angle = ((nib_x - drum_x) / radius).asin() + tau * turns_ago.floor_mod(1.0)
  if pi / 2.0 < angle < 1.5 * pi { return none }
  drum_x + radius * angle.sin()
}

fn draw_ink(brush: Brush, poses: [Pose], climb: F64) {
  var stroke = List<Point>()
  for i, pose in poses {
    turns_ago = turns(poses.size - 1 - i)
    if paper_x(turns_ago) is some(x) {
      stroke.push((x, rest_y - nib_rise(pose.ink) - climb * turns_ago))
    } else if not stroke.is_empty() {
      brush.line(stroke, colors.ink, width: 1.2)
      stroke.clear()
    }
  }

  brush.line(stroke, colors.ink, width: 1.2)
}

fn draw_rulings(brush: Brush, paper: Box, turned: F64) {
  for i in 0..rulings {
    x = paper_x(turned + F64(i) / F64(rulings)) else continue
    brush.line([(x, paper.y), (x, paper.bottom())], "rgb(120 90 40 / 0.16)")
  }
}

fn draw_screw(brush: Brush) {
  top = 190.0
  brush.blend(box(drum_x - 7.0, top, 14.0, table_top - top), brass_bar)
  for i in 0..40 {
    y = top + 6.0 * F64(i)
    brush.line([(drum_x - 7.0, y + 3.0), (drum_x + 7.0, y)], "#5c4114", width: 1.5)
  }

  brush.blend(box(drum_x - 60.0, table_top - 18.0, 120.0, 18.0), iron_bar, radius: 4.0)
}
