// One race's sheet: who crossed the line in what order, and what became of the rest.
import json { Json }
import ./club { Fleet }

// A sailor's position in the club's list, from which nobody is ever removed.
pub type SailorId = Size

pub table Mark | title: Str {
  finished     | "Finished"
  retired      | "Retired"
  disqualified | "Disqualified"
  excused      | "On duty"
}

pub Mark is Json

// A line keeps its position whatever its mark, so a sailor who is reinstated gets their place back.
// `protest` is the reason for a protest against this sailor that hasn't been heard yet.
pub data Line is Json {
  sailor: SailorId,
  fleet: Fleet,
  mark: Mark = :finished,
  protest: Text? = none,
}

pub fn Line.has_started(self) -> Bool { @mark != :excused }

// The fleets share one sheet, and only the order within a fleet means anything.
pub type Race { pub readonly lines: List<Line> = [] }
  // allow(slow-guard): A sheet has a line for each sailor in one club.
  claim every i, a in @lines {
    every j, b in @lines { i == j or a.sailor != b.sailor }
  }

pub Race is Json

pub fn Race.new() -> Race { Race {} }

pub fn Race.has(self, sailor: SailorId) -> Bool { @lines.any(line => line.sailor == sailor) }

pub fn Race.line_of(self, sailor: SailorId) -> Line? {
  claim (result is none) == every line in @lines { line.sailor != sailor }
  claim every line in @lines {
    if line.sailor == sailor { result == line }
  }

  try @lines.first_where(line => line.sailor == sailor)
}

pub fn Race.lines_in(self, fleet: Fleet) -> List<Line> {
  @lines.filter(line => line.fleet == fleet)
}

// A fleet may sit out a race that the others sail, as when the wind dies between starts.
pub fn Race.was_sailed_by(self, fleet: Fleet) -> Bool {
  @lines.any(line => line.fleet == fleet and line.has_started())
}

// Something that the scorer does to one sailor's line.
pub type Change =
  | place(before: SailorId?)
  | mark(Mark)
  | erase
  | protest(reason: Text)
  | uphold
  | dismiss

// Whether a sailor's mark and protest are what the scorer asked for.
pub spec fn is_marked_as_asked(was: Line?, now: Line?, change: Change) -> Bool {
  has_started = was is some(line) and line.mark != :excused
  is_protested = was is some(line) and line.protest is not none
  protest: Text? = if was is some(line) { line.protest } else { none }
  match change {
    // Dragging doesn't undo a retirement or a disqualification.
    :place(_) if has_started => now == was
    :place(_) => now is some(line) and line.mark == :finished and line.protest == protest
    :mark(:excused) => now is some(line) and line.mark == :excused and line.protest is none
    :mark(mark) => now is some(line) and line.mark == mark and line.protest == protest
    :erase => now is none
    :protest(reason) if has_started =>
      now is some(line) and line.mark == was?.mark and line.protest == reason
    :uphold if is_protested =>
      now is some(line) and line.mark == :disqualified and line.protest is none
    :dismiss if is_protested =>
      now is some(line) and line.mark == was?.mark and line.protest is none
    else => now == was
  }
}

// Whether a change would leave this line's protest gone without a hearing.
pub fn Line.loses_protest(self, change: Change) -> Bool {
  claim every now: Line? {
    if is_marked_as_asked(self, now, change) {
      result == (@protest is not none and now?.protest is none and change is not :uphold | :dismiss)
    }
  }

  @protest is not none and change is :erase | :mark(:excused)
}

// Whether a sailor's line, if they have one, is where the scorer asked for it.
pub spec fn is_placed_as_asked(was: [Line], now: [Line], sailor: SailorId, change: Change) -> Bool {
  every at, line in now {
    if line.sailor == sailor {
      is_last = at == now.size - 1
      match change {
        :place(some(next)) if next != sailor and was.any(it => it.sailor == next) =>
          not is_last and now[at + 1].sailor == next
        :place(_) => is_last
        _ if was.any(it => it.sailor == sailor and it.mark != :excused) =>
          at < was.size and was[at].sailor == sailor
        else => is_last
      }
    }
  }
}

pub fn Race.apply(edit self, sailor: SailorId, fleet: Fleet, change: Change) {
  proved require every line in @lines { line.sailor != sailor or line.fleet == fleet }

  // The sailor gets the mark and the place that were asked for.
  claim is_marked_as_asked(old @line_of(sailor), @line_of(sailor), change)
  claim is_placed_as_asked(old @lines, @lines, sailor, change)

  // Everyone else keeps their line, and their order.
  claim @lines.filter(line => line.sailor != sailor)
    == (old @lines).filter(line => line.sailor != sailor)
  claim every line in @lines {
    if line.sailor == sailor { line.fleet == fleet }
  }

  // A sailor only leaves the race when the scorer says that they didn't sail it.
  claim if old @has(sailor) and change is not :erase { @has(sailor) }

  position = @lines.find_where(line => line.sailor == sailor)
  was: Line? = if position is some(at) { @lines.remove(at) } else { none }

  // This step spares the prover a long search.
  prove @lines.filter(line => line.sailor != sailor)
    == (old @lines).filter(line => line.sailor != sailor)

  (mark, protest) = amended(was, change) else return
  destination = match change {
    :place(before) => @lines.find_where(line => some(line.sailor) == before)
    // A line for duty was never part of the finishing order, so it has no place to keep.
    else => if was is some(line) and line.has_started() { position } else { none }
  }

  @lines.insert(destination else @lines.size, Line { sailor, fleet, mark, protest })
}

// Returns the sailor's mark and protest after a change, or none if they then have no line.
fn amended(was: Line?, change: Change) -> (Mark, Text?)? {
  start = was.map(line => (line.mark, line.protest))
  (mark, protest) = start else (Mark.finished, none)
  has_started = was is some(line) and line.has_started()
  match change {
    :place(_) => (if has_started { mark } else { :finished }, protest)
    :mark(:excused) => (:excused, none)
    :mark(new_mark) => (new_mark, protest)
    :erase => none
    :protest(reason) if has_started => (mark, reason)
    :uphold if protest is not none => (:disqualified, none)
    :dismiss if protest is not none => (mark, none)
    else => start
  }
}
