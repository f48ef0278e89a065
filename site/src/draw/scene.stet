// The whole picture of the workshop.
import browser
import ../rules/events { samples_per_hour }
import ../rules/parts { Instrument }
import ../rules/pen { Pose }
import ../rules/places { Place }
import ../rules/snapshot { Snapshot }
import ./brush { Brush, box }
import ./colors
import ./drum { draw_drum }
import ./linkage { draw_linkage, table_top }
import ./room { draw_room }

// The scene has coordinates of its own, and is scaled to fit its canvas.
pub const scene_width = 960.0
pub const scene_height = 500.0

// Between runs, it's always mid-morning.
const bench_hour = 10.15

// `is_steady` keeps the table from being drawn shaking, for those who prefer less motion.
pub data Scene {
  place: Place,
  instrument: Instrument,
  now: Snapshot,
  is_running: Bool,
  is_steady: Bool,
}

// `poses` are those whose ink is on the drum.
pub fn draw_scene(brush: Brush, scene: Scene, poses: [Pose]) {
  brush.context.scale(brush.width / scene_width, brush.height / scene_height)
  hour = if scene.is_running { F64(scene.now.sample) / F64(samples_per_hour) } else { bench_hour }
  draw_room(brush, box(0.0, 0.0, scene_width, scene_height), scene.place, hour, scene.now.passing)

  // The table really moves by less than a pixel.
  lift = if scene.is_steady { 0.0 } else { 5.0 * (scene.now.microns / 300.0).tanh() }
  brush.moved((0.0, -lift), () => {
    draw_table(brush)
    draw_drum(brush, poses, scene.now.sample, scene.is_running)
    draw_linkage(brush, scene.instrument, scene.now.pose)
  })
}

fn draw_table(brush: Brush) {
  brush.blend(box(24.0, table_top, 912.0, 70.0), ["#1f120a", "#4d2f19"], is_downward: true)
  brush.blend(
    box(6.0, table_top, 948.0, 20.0),
    ["#b98249", "#8a5729", "#6a401d"],
    is_downward: true,
    radius: 5.0,
  )
  for x in [250.0, 710.0] {
    brush.fill(box(x - 170.0, table_top + 28.0, 340.0, 50.0), "#57361c", radius: 3.0)
    brush.disc((x, table_top + 44.0), 6.0, colors.brass)
  }
}
