// Says what `--park` may change in a job, by rule 11 of NOTES.md.

// Takes a job that has no `--park`, and returns what it has to be with one, up to its M5.
pub fn start_of(unparked: Str, park_height: F64) -> Text {
  (header, some(rest)) = unparked.cut_text("G0 Z") else panic("the job has no first move")
  (travel_height, some(after)) = rest.cut('\n') else panic("the job ends too soon")
  job = after.cut_text("M5\n").0
  travel = travel_height.to_float() else panic("it isn't a number")
  if park_height <= travel { return "{header}G0 Z{travel_height}\n{job}" }

  var out = "{header}G0 Z{park_height.to_fixed(3)}\n", has_crossed = false
  for line in job.lines() {
    out.add("{line}\n")
    if line.starts_with("G0 X") and not has_crossed {
      out.add("G0 Z{travel_height}\n")
      has_crossed = true
    }
  }

  out
}
