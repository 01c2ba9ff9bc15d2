// What became of each of a session's changes.
import ./change { Change }
import ./conflict { Conflict }
import ./history { Session }

// `changes` are those that haven't expired, newest first. Any that has no conflict is reversed.
pub data Outcome { session: Session, changes: List<Change>, conflicts: List<Conflict> }

pub table Verdict | exit_code: u8 {
  undone          | 0
  conflicts       | 3
  incomplete      | 4
}

pub fn Outcome.verdict(self) -> Verdict {
  if @session.expired > 0 {
    :incomplete
  } else if @conflicts.is_empty() {
    :undone
  } else {
    :conflicts
  }
}
