// The seam round the middle of the costume. Under strain it warns first, and then loses stitches.

// The centimeters of stretch at which the warning appears.
pub const warning_strain = 58

// The warning shows for this long before any stitch goes.
pub const grace_ticks = 45

pub const all_stitches = 10
const ticks_per_stitch = 12

pub type Seam {
  pub readonly stitches: Size = all_stitches,
  // How many ticks in a row the warning has shown for, counting this one.
  pub readonly warned_for: Size = 0,
}

pub fn Seam.new() -> Seam { Seam {} }

pub fn Seam.is_warning(self) -> Bool { @warned_for > 0 }

pub fn Seam.is_split(self) -> Bool { @stitches == 0 }

// The warning's count is honest, and stitches go one at a time, only once it has run long enough.
pub spec fn may_follow(earlier: Seam, later: Seam) -> Bool {
  counts_warning = later.warned_for == 0 or later.warned_for == earlier.warned_for + 1
  loses_one = later.stitches == earlier.stitches - 1 and earlier.warned_for >= grace_ticks
  counts_warning and (later.stitches == earlier.stitches or loses_one)
}

// The seam after a tick at this strain.
pub fn Seam.next(self, strain: Int) -> Seam {
  claim may_follow(self, result)
  claim result.is_warning() == (strain >= warning_strain and not result.is_split())

  // Whoever heeds the warning is safe at once.
  claim if strain < warning_strain { result.stitches == @stitches }

  if @is_split() or strain < warning_strain { return Seam { stitches: @stitches } }

  overdue = @warned_for - grace_ticks
  stitches = if overdue >= 0 and overdue % ticks_per_stitch == 0 {
    @stitches - 1
  } else {
    @stitches
  }

  Seam { stitches, warned_for: if stitches == 0 { 0 } else { @warned_for + 1 } }
}
