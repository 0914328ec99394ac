// Which corrections would close a bad loop. They're only proposed, and never made.
//
// A correction may be blamed for a bad loop if:
// - it closes that loop, and harms no other listed loop (`Suspect.helps`, below)
// - no alibi rules it out (blame_alibis.stet)
// - it makes no other way round the cave bad (blame_ways.stet)
//
// blame_search.stet finds the corrections to judge, in one shot or in all that share a tape
// (blame_tapes.stet). Of those that may be blamed, blame_ranking.stet keeps the best.
part blame_alibis, blame_ranking, blame_rules, blame_search, blame_suspect, blame_tapes, blame_ways

import ./correction { Correction, corrections }
import ./leg { Point, offset_of, origin, variance_of }
import ./line { Length, Line, Number, Shot, Units }
import ./loops { Closure, Loop, Step }
import ./network { Network }
import ./settings { Settings }
import ./ways_round { Maze }

fn Suspect.helps(self) -> Bool {
  @on_loop.closes()
    and not @on_others.any(effect => effect.does_harm())
    and not @on_own_loops.any(effect => effect.does_harm())
}

fn Effect.mends(self) -> Bool { @before.grade() == :bad and @after.grade() != :bad }

// It takes more than mending a loop to be blamed for it, since a loop that's barely bad is mended
// by almost any nudge.
pub fn Effect.closes(self) -> Bool {
  @mends() and @after.gap.length() <= @before.gap.length() / 2.0
}

fn Effect.spoils(self) -> Bool { @before.grade() != :bad and @after.grade() == :bad }

// A longer tape excuses a wider gap, so a loop that's still bad is judged in metres.
fn Effect.does_harm(self) -> Bool {
  @spoils() or (@after.grade() == :bad and @after.gap.length() > @before.gap.length())
}

// The suspects for each loop.
pub fn suspects_of(lines: [Line], cave: Network, ranked: [Loop]) -> List<List<Suspect>> {
  claim result.size == ranked.size
  claim every rank, suspects in result {
    every suspect in suspects {
      closes_loop(suspect, ranked[rank]) and shares_no_angle(suspect)
    }
  }

  claim every rank, suspects in result {
    every suspect in suspects { not shrinks_whole_loop(suspect, ranked[rank]) }
  }

  inquiry = Inquiry.new(lines, cave, ranked)
  List.filled_by(ranked.size, rank => inquiry.suspects(rank))
}

// Returns every correction that explains this loop about as well as the best does, with the
// definite slips first. If there are several, the loops can't tell them apart.
fn Inquiry.suspects(self, rank: Size) -> List<Suspect> {
  claim every suspect in result { @may_blame(suspect) and closes_loop(suspect, @loops[rank]) }
  claim every suspect in result { shares_no_angle(suspect) }
  claim every suspect in result { not shrinks_whole_loop(suspect, @loops[rank]) }

  // What may be blamed is only left out for something better.
  claim every suspect in @blamable(rank) {
    is_among(suspect, result) or any rival in @blamable(rank) { is_outdone(suspect, rival) }
  }

  best_fits(@blamable(rank))
}

fn Inquiry.blamable(self, rank: Size) -> List<Suspect> {
  claim every suspect in result { @may_blame(suspect) and @is_about(suspect, rank) }

  claim if @loops[rank].closure.grade() == :bad {
    every suspect in @all_candidates(rank) {
      if @may_blame(suspect) { is_among(suspect, result) }
    }
  }

  if @loops[rank].closure.grade() != :bad { return [] }
  var candidates = @all_candidates(rank)
  candidates.retain(suspect => suspect.helps())
  @spoiling_no_way_round(candidates)
}
