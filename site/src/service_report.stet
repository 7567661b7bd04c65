// One service's own figures for a period, as the table of services and the copied report give them.
import ./rules/report { Report }
import ./rules/timeline { Quorum }

// The report is against the service's own target, if it has one.
pub data ServiceReport { name: Text?, location_count: Size, quorum: Quorum, report: Report }
