// What a keeper asks to have simulated. plan_file.stet reads one, and simulation.stet runs it.
import ./kinetics { Bacteria, Kinetics }
import ./schedule { Entry, Period }
import ./solver { Accuracy }
import ./tank { NonNegative, Water }

pub data Plan {
  kinetics: Kinetics,
  start_water: Water,
  start_aob: NonNegative,
  start_nob: NonNegative,
  fresh_water: Water,
  entries: List<Entry>,
  ready_test: Entry? = none,
  duration: Period,
  report_every: Period,
  tolerance: NonNegative,
  accuracy: Accuracy,
}

pub fn Plan.has_removal(self) -> Bool { @entries.any(entry => entry.action is :remove_ammonia(_)) }

// The populations that make a plan sensitive.
pub fn Plan.sensitive_populations(self) -> List<Bacteria> {
  var found = List<Bacteria>()
  if @start_aob > 0.0 and @kinetics.aob.can_boom_and_crash() { found.push(:aob) }
  if @start_nob > 0.0 and @kinetics.nob.can_boom_and_crash() { found.push(:nob) }
  found
}
