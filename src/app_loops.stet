part of app

pub type Pane = readings | loops

pub fn App.switch_pane(edit self) {
  @pane = if @pane is :readings { :loops } else { :readings }
  if @pane is :loops { @choose_loop(@chosen_loop) }
}

// The chosen loop's suspects.
pub fn App.suspects(self) -> [Suspect] { @survey.suspects.get(@chosen_loop) else [] }

// Goes to the loop's first suspect, or else to the shot that closed it.
pub fn App.choose_loop(edit self, rank: Size) {
  closing = (@survey.loops.get(rank) else return).closing_leg()
  (@chosen_loop, @chosen_suspect) = (rank, 0)
  leg = @suspects().first()?.first_leg() else closing
  @select(@survey.network.legs[leg].line)
}

// `places` is negative to go back.
pub fn App.next_suspect(edit self, places: Int) {
  if @suspects().is_empty() { return }
  @chosen_suspect = (@chosen_suspect + places).floor_mod(@suspects().size)
  @select(@survey.network.legs[@suspects()[@chosen_suspect].first_leg()].line)
}

// This only types the correction into the prompt. It's for the caver to accept it.
pub fn App.offer_correction(edit self) {
  suspect =
    copy (@suspects().get(@chosen_suspect) else return @notify("Nothing is blamed for this loop."))
  places = suspect.legs().map(leg => @survey.network.legs[leg].line)
  @offer(places.map(at => Offer { at, text: suspect.corrected_text(@notebook.lines[at]) }))
}

// Types in the first of these lines, and keeps the rest with its prompt.
fn App.offer(edit self, offers: [Offer]) {
  require not offers.is_empty()

  first = offers[0]
  @select(first.at)
  @open_prompt(:correct(first.at, Frozen.of(copy offers[1..])), first.text)
}

// An edit ranks the loops afresh. This stays with the one that the caver was working on.
fn App.choose_loop_through_selection(edit self) {
  leg = @survey.network.leg_on(@selected)
  @chosen_loop = @survey.loops.find_where(one => one.steps.any(step => step.leg == leg)) else 0
  @chosen_suspect = 0
}
