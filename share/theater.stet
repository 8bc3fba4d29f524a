// The server reads times in this zone, and the page shows them in it.
pub const time_zone = "Europe/Prague"
