// The calls and the notices that several files of page tests use. A call is written as in a link.

// Zip is the best of four trucks that will work.
pub const dead_battery = "battery.open_sky.pavement"

// Only Zip will work.
pub const basement = "battery.six_feet.pavement"

// Only Duchess will work, and it seats two.
pub const motorhome = "{motorhome_without_riders}.riders-2"
pub const motorhome_without_riders = "breakdown.motorhome.open_sky.pavement.rolling"

pub const refusal = "The board had changed, so that wasn't done."
pub const unsaved_warning = "The board isn't saved on this device."
pub const zip_is_out_again = "Zip is out on another job, so this can't be undone."
