// The window's size, in pixels.
import ./rules/camera

pub var size = Window.size()
pub live is_upright_phone = camera.is_upright_phone(@size.0, @size.1)

task follow_size {
  loop {
    await Window.wait_for(["resize"])
    @size = Window.size()
  }
}
