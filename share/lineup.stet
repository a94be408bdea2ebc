// The finalists for one job, and the openings that they're in line for.

pub type Openings = Int where 1 <= it <= 20, "Enter from 1 to 20 openings."

pub data Lineup { openings: Openings }
