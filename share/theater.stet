// The server reads times in this zone, and the page shows them in it.
pub const time_zone = "Europe/Prague"

// The server refuses a sheet with this, and a page that can't reach the server says it too.
pub const slips_are_gone = "That show has ended, so its slips can no longer be printed."
