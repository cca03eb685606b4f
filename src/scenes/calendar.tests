// The visits that scenes go through. They're six months apart, and all before a scene's own date.
import time

pub fn moment(text: Str) -> Moment { time.parse(text) else panic("it's a time") }

pub const spring_2024 = moment("2024-03-01T10:00:00Z")
pub const autumn_2024 = moment("2024-09-01T10:00:00Z")
pub const spring_2025 = moment("2025-03-01T10:00:00Z")
pub const autumn_2025 = moment("2025-09-01T10:00:00Z")
pub const spring_2026 = moment("2026-03-01T10:00:00Z")
pub const autumn_2026 = moment("2026-09-01T10:00:00Z")
