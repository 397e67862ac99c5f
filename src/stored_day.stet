// One of a gauge's days. A row for each reading would make a long record slow to save and to read.
import sql { Row }
import time { Date }
import server/row_ids { Id }
import ./access { Gauges }
import ./gauges { Gauge }
import ./history
import ./reading_file { Reading }
import ./units { Tenths }

pub data StoredDay is Row { gauge_id: Id<Gauges>, day: Date, tenths: List<Tenths?> }

pub fn StoredDay.empty(gauge: Gauge, day: Date) -> StoredDay {
  missing: Tenths? = none
  tenths = List.filled(history.readings_per_day(gauge.interval_minutes), missing)
  StoredDay { gauge_id: gauge.id, day, tenths }
}

pub type Change = added | replaced | unchanged | refused

pub fn StoredDay.put(edit self, reading: Reading, may_replace: Bool) -> Change {
  require reading.slot < @tenths.size

  claim @tenths.size == (old @tenths).size
  claim (result is not :refused) == (@tenths[reading.slot] == reading.tenths)

  // A load saves only the days that it's told have changed, and refuses nothing but a conflict.
  claim (result is :unchanged) == ((old @tenths)[reading.slot] == reading.tenths)
  claim if result is :refused { not may_replace and (old @tenths)[reading.slot] is not none }

  // No stored reading is lost unless that was asked for, and no other reading is ever touched.
  claim every slot, before in old @tenths {
    @tenths[slot] == before or (slot == reading.slot and (may_replace or before is none))
  }

  stored = @tenths[reading.slot]
  if stored == reading.tenths { return :unchanged }
  if stored is not none and not may_replace { return :refused }

  @tenths[reading.slot] = reading.tenths
  if stored is none { :added } else { :replaced }
}
