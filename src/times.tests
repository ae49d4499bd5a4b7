// Every test counts its times from the same date. The scripts' test/driver.stet does too.

// The time that many seconds after 2026-06-01T00:00:00Z.
pub fn second(count: Int) -> Moment { Moment.from_seconds(1_780_272_000 + count) }

expect "{second(0)}" == "2026-06-01T00:00:00.000Z"

// A scene's clock starts at `second(scene_start)`, so any time that's much later is in the future.
pub const scene_start = 273 * 86_400 + 9 * 3600

expect "{second(scene_start)}" == "2027-03-01T09:00:00.000Z"
