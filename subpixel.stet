// Maps ordinary pictures onto screens whose colored dots follow unusual repeating patterns.

pub module

import ./core/cells

pub type Color = cells.Color
pub type Dot = cells.Dot
pub type Direction = cells.Direction
pub type Wire = cells.Wire
pub type Cell = cells.Cell
pub type CellError = cells.CellError
