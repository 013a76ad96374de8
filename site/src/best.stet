// The best total of any walk. It's saved apart from the journal, so that it outlasts a new walk, a
// damaged journal, and a save by a tab that has an older page.
import json { Json }

pub data Best { total: Int? = none }
pub Best is Json

pub fn Best.is_beaten_by(self, total: Int) -> Bool {
  claim result == (@total is none or (@total is some(best) and total > best))

  @total.map(best => total > best) else true
}

// The best once a walk is counted, which may have no total.
pub fn Best.counting(self, total: Int?) -> Best {
  claim result.total == @total or result.total == total
  claim if total is some(walked) { result.total is some(best) and best >= walked }

  // No walk ever lowers a best, or takes it away.
  claim if @total is some(earlier) { result.total is some(best) and best >= earlier }

  if total is some(walked) and @is_beaten_by(walked) { Best { total } } else { self }
}
