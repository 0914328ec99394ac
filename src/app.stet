// The state of the editor, and what the caver can do to it. There are no ports here.
import ./camera { Camera }
import ./dots { Spot }
import ./notebook { Notebook }
import ./sheet { Projection, Sheet }
import ./survey { Survey }

// How far one key turns a section, in degrees.
const section_turn = 15

// The survey and the sheet are worked out from the notebook. They're Frozen because the screen
// copies this state for every key.
pub type App {
  pub readonly notebook: Notebook,
  pub readonly survey: Frozen<Survey>,
  pub readonly sheet: Frozen<Sheet>,
  pub readonly camera: Camera = Camera.whole_cave(),
  // A line of the notebook, or 0 if it has none.
  pub selected: Size = 0,
  // It's remembered while the plan is shown.
  section_bearing: Int = 0,
}

pub fn App.new(take notebook: Notebook) -> App {
  survey = Survey.of(notebook.lines)
  sheet = Sheet.of(notebook.lines, survey, :plan)
  App { notebook, survey: Frozen.of(survey), sheet: Frozen.of(sheet) }
}

// The spot that the camera keeps in sight.
fn App.focus(self) -> Spot { @sheet.bounds.centre() }

fn App.project(edit self, projection: Projection) {
  @sheet = Frozen.of(Sheet.of(@notebook.lines, @survey, projection))
  @camera.follow(@focus())
}

pub fn App.flip_view(edit self) {
  @project(if @sheet.projection is :plan { :section(@section_bearing) } else { :plan })
}

// `turns` is positive for clockwise.
pub fn App.turn_section(edit self, turns: Int) {
  @section_bearing = (@section_bearing + turns * section_turn).floor_mod(360)
  @project(:section(@section_bearing))
}

pub fn App.zoom_in(edit self) { @camera.zoom_in(@focus()) }

pub fn App.zoom_out(edit self) { @camera.zoom_out() }

pub fn App.pan(edit self, right: Int, down: Int) { @camera.pan(@sheet.bounds, right, down) }

pub fn App.show_whole_cave(edit self) { @camera = Camera.whole_cave() }
