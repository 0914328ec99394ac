// The state of the editor, and what the caver can do to it. There are no ports here.
part app_editing, app_loops, app_rules

import ./blame { Suspect }
import ./camera { Camera }
import ./dots { Spot }
import ./line { Line }
import ./loops { Step }
import ./notebook { Edit, Notebook, edited }
import ./rename
import ./sheet { Projection, Sheet }
import ./survey { Survey }
import ./walk
import ./widest { Widest }

// How far one key turns a section, in degrees.
const section_turn = 15

// Whether the notebook has been written to a file. It's main that does the saving, if it has one.
// A notebook is `unchanged` until its first edit, and never again.
pub type Saving = unchanged | saved | due | failed(Text)

// The survey and the sheet are worked out from the notebook. They're Frozen because the screen
// copies this state for every key.
pub type App {
  pub readonly notebook: Notebook,
  pub readonly saving: Saving = :unchanged,
  pub readonly survey: Frozen<Survey>,
  pub readonly sheet: Frozen<Sheet>,
  // A large cave has too many names to measure at every key.
  pub readonly widest: Widest,
  pub readonly camera: Camera = Camera.whole_cave(),
  // A line of the notebook, or 0 if it has none.
  pub readonly selected: Size = 0,
  // Whether the caver stands at the selected shot's first station, or at its second looking back.
  is_facing_forward: Bool = true,
  // The steps that have been walked, for retracing.
  trail: List<Step> = [],
  // It's remembered while the plan is shown.
  section_bearing: Int = 0,
  pub readonly pane: Pane = :readings,
  // A loop's rank, and a place among its suspects. Each is 0 if there are none.
  pub readonly chosen_loop: Size = 0,
  pub readonly chosen_suspect: Size = 0,
  pub is_showing_help: Bool = false,
  pub readonly prompt: Purpose? = none,
  pub typed: Text = "",
  // It's shown until the next key.
  pub readonly notice: Text = "",
  undos: Frozen<List<Edit>> = Frozen.of([]),
  redos: Frozen<List<Edit>> = Frozen.of([]),
}
  // What's shown is never out of date.
  claim identical(@survey.value, Survey.of(@notebook.lines))
  claim identical(@sheet.value, Sheet.of(@notebook.lines, @survey, @sheet.projection))
  claim @widest == Widest.of(@notebook.lines, @survey)

  // Only the methods that edit touch the notebook or its history.
  claim every method except [submit, accept, rename, remove_line, undo, redo, record, apply] {
    identical(@notebook, old @notebook)
      and identical(@undos, old @undos)
      and identical(@redos, old @redos)
  }

  // Any change to the notebook is due to be saved, and only the outcome of a save calls that off.
  claim every method except [note_saved, note_failed_save] {
    @saving is :due or (@saving == old @saving and identical(@notebook, old @notebook))
  }

pub fn App.new(take notebook: Notebook) -> App {
  (survey, sheet, widest) = worked_out(notebook.lines, :plan)
  App { notebook, survey, sheet, widest }
}

// All that depends on the notebook, and has to be worked out again when that changes.
fn worked_out(lines: [Line], projection: Projection) -> (Frozen<Survey>, Frozen<Sheet>, Widest) {
  survey = Survey.of(lines)
  (sheet, widest) = (Sheet.of(lines, survey, projection), Widest.of(lines, survey))
  (Frozen.of(survey), Frozen.of(sheet), widest)
}

pub fn App.note_saved(edit self) { @saving = :saved }

pub fn App.note_failed_save(edit self, reason: Str) { @saving = :failed(reason) }

// The step that the caver faces, if a shot is selected.
pub fn App.facing(self) -> Step? {
  Step { leg: try @survey.network.leg_on(@selected), is_forward: @is_facing_forward }
}

// Where the caver stands, if a shot or a fix is selected.
pub fn App.station(self) -> Size? {
  if @facing() is some(step) { return step.start(@survey.network.legs) }
  :fix(fix) = (try @notebook.lines.get(@selected)).entry else return none
  @survey.network.numbers[fix.station]
}

fn App.station_name(self) -> Text? { @survey.network.names[try @station()] }

pub fn App.select(edit self, line: Size) {
  @trail.clear()
  @stand(line, true)
}

fn App.stand(edit self, line: Size, is_facing_forward: Bool) {
  (@selected, @is_facing_forward) = (line, is_facing_forward)
  if @station() is not none { @camera.follow(@focus()) }
}

fn App.face(edit self, step: Step) { @stand(@survey.network.legs[step.leg].line, step.is_forward) }

// From a line that isn't a shot, this goes to the nearest thing to one: a way on from a fixed
// station, or else the next shot in the notebook.
pub fn App.walk_on(edit self) {
  cave = @survey.network
  if @facing() is some(step) {
    @trail.push(step)
    @face(walk.ahead(cave, step))
  } else if @station() is some(station) and walk.ways_from(cave, station).first() is some(way) {
    @face(way)
  } else if cave.legs.find_where(leg => leg.line > @selected) is some(leg) {
    @face(Step { leg, is_forward: true })
  }
}

// Retraces the last step. If there's none, it backs along the straightest way behind.
pub fn App.walk_back(edit self) {
  if @trail.pop() is some(last) { return @face(last) }
  @face(walk.behind(@survey.network, @facing() else return))
}

pub fn App.turn(edit self) { @face(walk.turned(@survey.network, @facing() else return)) }

// The spot that the camera keeps in sight.
fn App.focus(self) -> Spot {
  if @station() is some(station) { @sheet.spots[station] } else { @sheet.bounds.centre() }
}

fn App.project(edit self, projection: Projection) {
  @sheet = Frozen.of(Sheet.of(@notebook.lines, @survey, projection))
  @camera.follow(@focus())
}

pub fn App.flip_view(edit self) {
  @project(if @sheet.projection is :plan { :section(@section_bearing) } else { :plan })
}

// `turns` is positive for clockwise.
pub fn App.turn_section(edit self, turns: Int) {
  @section_bearing = (@section_bearing + turns * section_turn).floor_mod(360)
  @project(:section(@section_bearing))
}

pub fn App.zoom_in(edit self) { @camera.zoom_in(@focus()) }

pub fn App.zoom_out(edit self) { @camera.zoom_out() }

pub fn App.pan(edit self, right: Int, down: Int) { @camera.pan(@sheet.bounds, right, down) }

pub fn App.show_whole_cave(edit self) { @camera = Camera.whole_cave() }
