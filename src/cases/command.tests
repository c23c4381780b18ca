// Helpers for the tests that run the real main on a simulated machine.
import server/scenarios { CommandResult }
import ../main
import ../settings { Limits }

pub fn with_tool(scene: fn()) { scenarios.run(main.main, autostart: false, scene) }

pub fn refusal(exit_code: u8, message: Str) -> CommandResult {
  CommandResult { exit_code, stderr: "mobile: {message}\n" }
}

const default_limits = Limits { end_margin: 10, hole_spacing: 10, clearance: 10 }

// All that comes before the first arm on a list.
pub fn heading(weight: Str, width: Str, limits: Limits = default_limits) -> Text {
  Limits { end_margin, hole_spacing, clearance, .. } = limits
  """
    DRILLING LIST
    The mobile weighs {weight}, and turns in a circle {width} across.
    Holes are at least {end_margin} mm from an end, and {hole_spacing} mm from each other.
    Things on the same level pass at least {clearance} mm apart.
    Mark one end of each rod, and measure from it to the center of each hole.


    """
}
