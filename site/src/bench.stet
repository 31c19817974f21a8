// Where things are on the workshop's canvas.
import ./camera { Camera }
import ./vector { Vector }

pub fn bench_camera(size: Vector) -> Camera {
  Camera.fitting(Vector { y: -0.13 }, Vector { x: 1.95, y: 1.25 }, size)
}
