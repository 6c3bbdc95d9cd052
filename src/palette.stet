// The picture's colors.
import ./game { Mover }

pub const ink = "#22262e"
pub const muted = "#667085"
pub const dimmed_text = "#939aa7"
pub const dimmed_line = "#d3d7de"
pub const stripe = "#f4f5f7"

// As 0xrrggbb. They repeat after seven players, but each column's heading says whose turn it is.
const player_colors = [0x1f66c1, 0xc8501a, 0x1d8355, 0x8a44b8, 0xb82e6b, 0x0e7f8f, 0x8a6d00]

const shade_percents = [13, 36, 8, 24]

pub fn color(mover: Mover) -> Text {
  match mover {
    :chance => muted
    :player(player) => mixed_with_white(player, 100)
  }
}

// A pale version of the player's color. Consecutive shades are easy to tell apart.
pub fn tint(player: Size, shade: Size) -> Text {
  mixed_with_white(player, shade_percents[shade % shade_percents.size])
}

fn mixed_with_white(player: Size, percent: Int) -> Text {
  rgb = player_colors[player % player_colors.size]
  channels = [rgb >> 16, (rgb >> 8) & 0xff, rgb & 0xff]
  "#" + channels.map(channel => (255 - (255 - channel) * percent / 100).hex(2)).join("")
}

expect color(:player(0)) == "#1f66c1"
expect color(:player(8)) == "#c8501a"
expect tint(0, 0) == "#e2ecf7"
