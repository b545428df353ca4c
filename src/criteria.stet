// All that decides how a second is counted, other than the checks. Each service has its criteria,
// and so does each part that's drawn by itself.
import ./period { Period }
import ./setups { Setups }

pub data Criteria {
  setups: Setups,
  trust: Int,                      // how many seconds a check is believed for
  maintenance: List<Period> = [],  // the service's own windows, which cover whatever it needs
  part_maintenance: Map<Text, List<Period>> = Map(),
}

// The part's own windows, without the service's.
pub fn Criteria.windows_of(self, part: Text) -> [Period] {
  from self

  if @part_maintenance.get(part) is some(windows) { windows } else { [] }
}
