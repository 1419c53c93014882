// What the user is looking at, and what they can do to change it.
import ./camera { Camera }
import ./comparison { Place }
import ./geometry { Span, tile }
import ./layout { Layout, Mode, Screen }
import ./ledges { Ledge }
import ./playtest { Playtest }
import ./session { Session }

// How much of the level to show on each side of a place.
const surroundings = 5 * tile

pub table Listing | title: Str {
  spots           | "Trouble spots"
  sections        | "Sections"
  testers         | "Testers"
}

pub data App {
  camera: Camera = Camera {},
  listing: Listing = :spots,
  spot: Size = 0,
  section: Size = 0,
  // The one tester whose paths are shown, or none for everyone's.
  tester: Size? = none,
  is_comparing: Bool = false,
  is_showing_help: Bool = false,
  has_color: Bool = true,
}

pub type Action =
  | zoom_in
  | zoom_out
  | whole_level
  | left
  | right
  | up
  | down
  | next
  | previous
  | open
  | next_list
  | next_tester
  | previous_tester
  | everyone
  | compare
  | back
  | help

pub fn App.new(playtest: Playtest) -> App {
  var app = App {}
  app.aim(playtest)
  app
}

pub fn App.mode(self) -> Mode {
  if @is_comparing { :comparing } else if @camera.zoom is none { :whole } else { :zoomed }
}

pub fn App.is_zoomed(self) -> Bool { @mode() is not :whole }

pub fn App.layout(self, screen: Screen) -> Layout { Layout.new(screen, @mode()) }

pub fn App.shown(self, playtest: Playtest) -> [Session] {
  if @tester is some(index) { playtest.sessions[index..=index] } else { playtest.sessions[..] }
}

// Returns none if the selected place is a section.
pub fn App.selected_spot(self, playtest: Playtest) -> Size? {
  if @listing is :sections or playtest.spots.is_empty() { none } else { @spot }
}

pub fn App.place(self, playtest: Playtest) -> Place {
  index = @selected_spot(playtest) else return :section(playtest.sections[@section].section)
  spot = playtest.spots[index]
  if spot.trouble is :hard_jump(ledge, _, _) { :ledge(ledge) } else { :spot(spot.span) }
}

// The list of testers begins with a row for everyone.
pub fn App.selected_row(self) -> Size {
  match @listing {
    :spots => @spot
    :sections => @section
    :testers => @tester_row()
  }
}

fn App.tester_row(self) -> Size {
  if @tester is some(index) { index + 1 } else { 0 }
}

pub fn App.apply(edit self, action: Action, playtest: Playtest, screen: Screen) {
  (level, pane) = (playtest.level, @layout(screen).map)
  match action {
    :zoom_in => @camera.zoom_in(level, pane)
    :zoom_out => @camera.zoom_out(level, pane)
    :whole_level => (@camera.zoom, @is_comparing) = (none, false)
    :left => @move(-1, 0, playtest, screen)
    :right => @move(1, 0, playtest, screen)
    :up => @move(0, -1, playtest, screen)
    :down => @move(0, 1, playtest, screen)
    :next => @visit_next(1, playtest, screen)
    :previous => @visit_next(-1, playtest, screen)
    :open => @open(playtest, screen)
    :next_list => @next_list(playtest, screen)
    :next_tester => @step_tester(1, playtest)
    :previous_tester => @step_tester(-1, playtest)
    :everyone => @tester = none
    :help => @is_showing_help = true
    :compare => {
      @is_comparing = not @is_comparing
      @open(playtest, screen)
    }
    :back => @apply(if @is_comparing { :compare } else { :whole_level }, playtest, screen)
  }
}

fn App.next_list(edit self, playtest: Playtest, screen: Screen) {
  @listing = Listing.all[(Int(@listing) + 1) % Listing.all.size]
  match @mode() {
    :whole => @aim(playtest)
    :zoomed => {}
    :comparing => @open(playtest, screen)
  }
}

// The whole level has nowhere to pan to, so there the arrows move through the list.
fn App.move(edit self, right: Int, down: Int, playtest: Playtest, screen: Screen) {
  if @is_zoomed() {
    return @camera.pan(right, down, playtest.level, @layout(screen).map)
  }

  @step(right + down, playtest)
  @aim(playtest)
}

fn App.step(edit self, by: Int, playtest: Playtest) {
  match @listing {
    :spots => if not playtest.spots.is_empty() {
      @spot = (@spot + by).floor_mod(playtest.spots.size)
    }
    :sections => @section = (@section + by).floor_mod(playtest.sections.size)
    :testers => @step_tester(by, playtest)
  }
}

fn App.step_tester(edit self, by: Int, playtest: Playtest) {
  row = (@tester_row() + by).floor_mod(playtest.sessions.size + 1)
  @tester = if row == 0 { none } else { row - 1 }
}

// From the whole level, the first visit is to the place that's already selected.
fn App.visit_next(edit self, by: Int, playtest: Playtest, screen: Screen) {
  if @is_zoomed() or @listing is :testers { @step(by, playtest) }
  @open(playtest, screen)
}

fn App.open(edit self, playtest: Playtest, screen: Screen) {
  across = @target(playtest)
  (top, bottom) = playtest.heights_within(across)
  pane = Layout.new(screen, if @is_comparing { :comparing } else { :zoomed }).map
  @camera = Camera.framing(across, top, bottom, playtest.level, pane)
}

// Shows the whole level, and has the next zoom head for the selection.
fn App.aim(edit self, playtest: Playtest) {
  across = @target(playtest)
  (top, bottom) = playtest.heights_within(across)
  @camera = Camera { x: across.middle(), y: (top + bottom) / 2 }
}

// Returns the surroundings of the selected place, or of where the selected tester stopped. That may
// be far off the map, where there's nothing to see, and then it's the nearest edge.
fn App.target(self, playtest: Playtest) -> Span {
  span = if @listing is :testers and not @is_comparing and @tester is some(index) {
    x = playtest.sessions[index].last_point.x
    Span { left: x, right: x }
  } else if @place(playtest) is :ledge(ledge) {
    span_of_misses(ledge, playtest.sessions)
  } else {
    @place(playtest).span(playtest.level)
  }

  width = playtest.level.width()
  Span { left: span.left.clamp(0, width), right: span.right.clamp(0, width) }.widened(surroundings)
}

// It goes at least so far that its surroundings show where each of the ledge's targets begins.
fn span_of_misses(ledge: Ledge, sessions: [Session]) -> Span {
  var span = ledge.last_column()
  span.right += (ledges.max_gap + 1) * tile - surroundings
  for session in sessions {
    for jump in session.jumps {
      if jump.ledge == ledge and jump.is_miss() {
        span = span.union(Span { left: jump.takeoff().x, right: jump.last_point().x })
      }
    }
  }

  span
}
