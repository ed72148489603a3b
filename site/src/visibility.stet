// Whether the tab is in view. A hidden one is silent, and its pendulums stand still.

pub var is_in_view = Window.is_visible()

task follow_visibility {
  loop {
    await Window.wait_for(["visibilitychange"])
    @is_in_view = Window.is_visible()
  }
}
