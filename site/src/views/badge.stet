// Says how a period stands against its target.
import ../rules/conclusion { Conclusion }
import ../rules/tally { Share }
import ../wording

pub view Badge(found: Conclusion, target: Share) {
  <span class="badge {tone(found)}">{wording.badge(found, target)}</span>
}

fn tone(found: Conclusion) -> Literal {
  match found {
    :overall(:meets) => "success"
    :overall(:may_miss) | :service_may_miss => "warning"
    :overall(:misses) | :service_misses => "danger"
  }
}
