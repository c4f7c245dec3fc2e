// How much one researcher may store. Anyone can join, nothing that they write is ever deleted, and
// the operators' screens go through every open request. Operators have no quota.

pub const max_open_requests = 50
pub const max_events_in_a_day = 300
