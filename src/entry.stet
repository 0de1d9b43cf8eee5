// A span as its row keeps it.

import ./view { Scale }

pub data Entry { span: Size, start: Int, end: Int, is_tucked: Bool = false } where start <= end

// True if it's too early for a window that starts at this time.
pub fn Entry.is_too_early_for(self, time: Int) -> Bool { @end <= time and @start < time }

// True if it's too late for a window that ends at this time.
pub fn Entry.is_too_late_for(self, time: Int) -> Bool { @start >= time and @end > time }

// The claims about entries are written in these terms.

pub spec fn Entry.is_in_window(self, scale: Scale) -> Bool {
  if @start == @end {
    scale.start <= @start <= scale.end
  } else {
    @start < scale.end and scale.start < @end
  }
}

// An entry's reach is the latest end of it and the entries before it.
pub spec fn reach_at(entries: [Entry], at: Int) -> Int {
  require 0 <= at < entries.size
  decreases at
  claim every i in 0..=at { entries[i].end <= result }
  claim any i in 0..=at { entries[i].end == result }

  if at == 0 { entries[0].end } else { max(reach_at(entries, at - 1), entries[at].end) }
}
