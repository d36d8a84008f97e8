// What each node tells the others.
import json { Json }
import ./cluster { Id }

// The members that a node can't hear.
pub type Report { pub readonly unheard: Set<Id>, pub readonly stamp: Stamp }

pub Report is Json
pub Report is Equal

// Two of a node's reports only have the same stamp if it heard the same members all the way from
// one to the other. `started` tells its runs apart, since each counts from zero.
pub data Stamp { started: Text, changes: Int }

// Each node's latest report.
pub type Reports = Map<Id, Report>

pub fn Report.first(unheard: Set<Id>, now: MonotonicTime) -> Report {
  // It's text because some readers of JSON would round so large a number.
  started = "{(now - MonotonicTime.distant_past()).micros()}"
  Report { unheard, stamp: Stamp { started, changes: 0 } }
}

pub fn Report.next(self, unheard: Set<Id>) -> Report {
  var next = Report { unheard, stamp: @stamp }
  if unheard != @unheard { next.stamp.changes += 1 }
  next
}
