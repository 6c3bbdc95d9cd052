// The picture's colors.
import ./game { Mover }

pub const ink = "#22262e"
pub const muted = "#667085"
pub const dimmed_text = "#939aa7"
pub const dimmed_line = "#d3d7de"
pub const stripe = "#f4f5f7"

const player_colors: List<Text> = [
  "#1f66c1", "#c8501a", "#1d8355", "#8a44b8", "#b82e6b", "#0e7f8f", "#8a6d00",
]

// Colors repeat after seven players. Each column's heading also says whose turn it is.
pub fn color(mover: Mover) -> Text {
  match mover {
    :chance => muted
    :player(player) => player_colors[player % player_colors.size]
  }
}
