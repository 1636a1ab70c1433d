// Picks what the log says of a convincing job that's left alone.
import ./explain
import ./policy { Case }
import ./process { Identity }
import ./sessions

// `reason` tells one kind from another, so that each is only given once for a process.
pub data Refusal { identity: Identity, reason: Text, words: Text }

// Why a convincing job takes no step of its own, and why its session takes none.
pub fn refusals_for(case: Case, own: policy.Verdict, session: sessions.Verdict?) -> List<Refusal> {
  var reasons = List<(Text, Text)>()
  match session {
    some(:lower(_)) => return []
    some(:unconvinced_of(other)) => reasons.push(("others", explain.unconvinced_of(case, other)))
    some(:held(hold)) => if case.session_exemption() is none {
      reasons.push(("session: {hold.kind()}", explain.held(case, hold)))
    }
    some(:lowest_priority) => reasons.push(("session: lowest", explain.lowest_session(case)))

    // If it has any readings, the session may well be lowered in a look or two.
    some(:uncrowded) => if not case.job.session_contention.readings.is_empty() { return [] }
    none => {}
  }

  if session is not some(:unconvinced_of(_)) {
    match own {
      :exempt(why) => reasons.push(("{why}", explain.exemption(case, why)))
      :uncrowded => reasons.push(("uncrowded", explain.uncrowded(case)))
      :crowded_outside => reasons.push(("outside", explain.crowded_outside(case)))
      :demote(_) | :unconvinced | :measuring => {}
    }
  }

  reasons.map(((reason, words)) => Refusal { identity: case.job.process.identity, reason, words })
}
