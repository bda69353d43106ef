// The upright seams that someone has typed. Each is known by how many columns are on its left.
import ./wall { max_columns }

pub type Seam = Int where 1 <= it < max_columns
