// One readout, tuned on all of the traces.
import ./rules { Readout }
import ./trace { Trace }
import ./tuning { Drive, Tuning }

// There's a drive for each trace, in the same order. It's empty if the trace has no samples for
// this readout.
pub data Study { readout: Readout, drives: List<Drive>, tuning: Tuning }

pub data NoSamples { column: Text }

pub fn Study.new(readout: Readout, traces: [Trace]) -> Study {
  drives = traces.map(trace => trace.series(readout.column).sources)

  // Otherwise a misspelled column would pass with any settings.
  if drives.all(drive => drive.is_empty()) { fail NoSamples { column: readout.column } }

  tuned = tuning.tune(readout.display, drives, readout.amounts)
  Study { readout, drives, tuning: tuned }
}
