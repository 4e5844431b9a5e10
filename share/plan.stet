// All that's planned for one wall. Lengths are in millimeters.
import ./grid { Grid }
import ./line { Length }
import ./tiling { Tiling }

pub data Area { width: Length, height: Length }

pub fn Area.describe(self) -> Text { "{@width.with_commas()} × {@height.with_commas()} mm" }

pub data Plan { area: Area, grid: Grid? = none }

pub fn Plan.tiling(self) -> Tiling? { Tiling(@area, try @grid) }
