// The bath test: the board as it lies in calm water.
import ./board { draw_board }
import ./brush { Brush, point, scatter, white }
import ../camera { Camera }
import ../design { Design }
import ../motion { Pose }

pub fn draw_bath(brush: Brush, design: Design, pose: Pose, seconds: F64) {
  // The board is drawn at the very height and pitch that the bath test found.
  claim any Brush.placed(_, origin, angle, _) returned _ {
    identical((origin.y, angle), (pose.middle.y, pose.pitch))
  }

  camera = Camera.fitting(point(0.0, -0.08), point(1.9, 0.72), brush.size)
  brush.box(0.0, 0.0, brush.size.x, brush.size.y, "#eef6f8")
  for tile in 0..40 {
    at = F64(tile) * 22.0
    brush.box(at, 0.0, 1.0, brush.size.y, "#d3e3e8")
    brush.box(0.0, at, brush.size.x, 1.0, "#d3e3e8")
  }

  brush.through(camera, () => {
    brush.placed(pose.middle, pose.pitch, () => draw_board(brush, design, pose.slide))
    brush.box(camera.left(), -2.0, camera.right() - camera.left(), 2.0, "#35b6dc77")
    brush.line([point(camera.left(), 0.0), point(camera.right(), 0.0)], "#1787b0", 0.008)
    draw_suds(brush, camera, seconds)
  })
}

fn draw_suds(brush: Brush, camera: Camera, seconds: F64) {
  for bubble in 0..14 {
    inset = 0.13 * scatter(bubble, 1)
    x = if bubble % 2 == 0 { camera.left() + inset } else { camera.right() - inset }
    y = 0.06 * scatter(bubble, 2) + 0.005 * (seconds * 2.0 + F64(bubble)).sin()
    brush.disc(point(x, y), 0.018 + 0.022 * scatter(bubble, 3), white)
    brush.outline(0.005, "#9cc9d9")
  }
}
