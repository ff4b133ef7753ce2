// Lets a test write just a dump's changes.

pub const led_and_button = "$var wire 1 ! led $end\n$var wire 1 % button $end"
pub const buzzer_and_button = "$var wire 1 ! buzzer $end\n$var wire 1 % button $end"
pub const only_d13 = "$var wire 1 ! D13 $end"

// The changes start two lines below the last of the variables.
pub fn dump_of(timescale: Str, changes: Str, variables: Str = led_and_button) -> Text {
  "$timescale {timescale} $end\n{variables}\n$enddefinitions $end\n{changes}\n"
}
