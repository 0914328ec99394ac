// Which of the corrections that may be blamed fit best.
part of blame

// Two fits are as good as each other if their chi-squares are this close. It's generous, since a
// caver loses less by checking one more shot than by trusting the wrong one.
const equal_fit_margin = 8.0

pub fn Suspect.mended_count(self) -> Int { 1 + @on_others.count(effect => effect.mends()) }

fn Suspect.misfit(self) -> F64 { 3.0 * @on_loop.after.badness().powi(2) }

fn best_fits(helpful: [Suspect]) -> List<Suspect> {
  claim every suspect in result { is_among(suspect, helpful) }

  // No suspect is dropped for a rival that fits only as well as it does.
  claim every suspect in helpful {
    is_among(suspect, result) or any rival in helpful { is_outdone(suspect, rival) }
  }

  // One blunder that explains two bad loops is likelier than a blunder in each.
  most_mended = helpful.map(suspect => suspect.mended_count()).max() else return []
  widest = helpful.filter(suspect => suspect.mended_count() == most_mended)
  best = widest.min_by(suspect => suspect.misfit()) else panic("one mends the most")
  prove is_among(best, helpful)
  tied = widest.filter(suspect => suspect.misfit() <= best.misfit() + equal_fit_margin)
  distinct = tied.filter(suspect => not tied.any(other => other.is_slip_behind(suspect)))
  prove every suspect in tied { is_among(suspect, helpful) }
  prove every suspect in tied {
    is_among(suspect, distinct) or any rival in helpful { is_outdone(suspect, rival) }
  }

  prove every suspect in helpful {
    is_among(suspect, distinct) or any rival in helpful { is_outdone(suspect, rival) }
  }

  distinct.sorted_by(suspect => (not suspect.correction.mistake.is_slip, suspect.misfit()))
}

// "Compass misread" adds nothing if "compass read backward" fits the same shot.
fn Suspect.is_slip_behind(self, other: Suspect) -> Bool {
  (mine, theirs) = (@correction.mistake, other.correction.mistake)
  @first_leg() == other.first_leg()
    and @is_shared() == other.is_shared()
    and mine.is_slip
    and not theirs.is_slip
    and mine.reading == theirs.reading
}
