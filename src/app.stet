// What the user is looking at, and what they can do to change it.
import ./camera { Camera, Pane }
import ./layout { Screen }
import ./playtest { Playtest }

pub data App { camera: Camera = Camera {} }

pub type Action = zoom_in | zoom_out | whole_level | left | right | up | down

pub fn App.pane(self, screen: Screen) -> Pane { layout.map_pane(screen, @camera.zoom is not none) }

pub fn App.apply(edit self, action: Action, playtest: Playtest, screen: Screen) {
  (level, pane) = (playtest.level, @pane(screen))
  match action {
    :zoom_in => @camera.zoom_in(level, pane)
    :zoom_out => @camera.zoom_out(level, pane)
    :whole_level => @camera.zoom = none
    :left => @camera.pan(-1, 0, level, pane)
    :right => @camera.pan(1, 0, level, pane)
    :up => @camera.pan(0, -1, level, pane)
    :down => @camera.pan(0, 1, level, pane)
  }
}
