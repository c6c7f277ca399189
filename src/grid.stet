// The square cells that a block is divided into. The block's lower front left corner is at 0 0 0.
// Columns run along x and rows along y, and each cell stands for the point at its center.
import ./units { Height, Length }

pub const max_cells_per_side = 8192
pub const max_cells = 1 << 22

pub type CellCount = Int where 1 <= it <= max_cells_per_side

// `top` is the height of the uncut block.
pub data Grid { columns: CellCount, rows: CellCount, cell: Length, top: Height }

pub fn Grid.cell_count(self) -> Int { @columns * @rows }

// A volume is counted in grid units, each of which is one micrometer of one cell's height.
pub fn Grid.uncut_volume(self) -> Int { @cell_count() * Int(@top) }

pub fn Grid.volume_text(self, volume: Int) -> Text {
  units.cubic_mm(i128(volume) * i128(@cell * @cell))
}
