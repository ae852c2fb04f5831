// Shows whether a volunteer's slip has been issued as it now reads.
import ../register { Status }

table tone(status: Status) -> Literal {
  :changed  => "danger"
  :unissued => "warning"
  :current  => "success"
}

pub view StatusBadge(status: Status) {
  <span class="badge slip-status {tone(status)}">{status.label}</span>
}
