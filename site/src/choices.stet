// What the player has chosen, which lasts from one winter to the next.
import ./world { Design }

// What a tap does. A drag always raises a gale.
pub type Tool = fence | cut

pub table Pace | steps: Int {
  paused       | 0
  normal       | 1
  fast         | 3
}

pub var tool = Tool.fence
pub var design = Design { height: 250, gap: 24 }
pub var pace = Pace.normal

pub fn choose_tool(chosen: Tool) { @tool = chosen }
pub fn set_height(height: Int) { @design.height = height }
pub fn set_gap(gap: Int) { @design.gap = gap }

pub fn toggle_pace(chosen: Pace) {
  @pace = if @pace == chosen { :normal } else { chosen }
}
