// The limits on a request that several routes share.
import server/http

// A report may screen a whole year of every permanent counter.
pub const for_reports = http.Options { cpu: 30s }

// Every body but that of an upload by shorter periods has this limit. A year of hours takes about
// 60 KB, or more if it's indented, and shorter periods get as much room for each number.
pub const max_hourly_body = 262_144
