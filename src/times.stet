// The times that a hearing could be moved to.
import json { Json }
import ./plans { Plan }
import ./reports { Report, Status }
import ./rules
import ./spans { Span }

pub type Served = ready | short_handed

table served(status: Status) -> Served? {
  :ready        => :ready
  :short_handed => :short_handed
  :unserved     => none
}

pub type Relays = Int where 0 <= it <= 200

// A time, and how well the hearing would be served then.
pub data Item { time: Span, status: Served, relays: Relays }
pub Item is Json

pub fn Item.is_met_by(self, plan: Plan, report: Report) -> Bool {
  claim result
    == (report.unserved.is_empty()
      and (@status == :short_handed
        or (report.missing_partners.is_empty() and report.doubled_up.is_empty()))
      and rules.relays_in(plan) <= @relays)

  got = served(report.status())
  (got == :ready or got == @status) and plan.relay_count() <= @relays
}
