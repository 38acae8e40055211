// Positions tooltips, dropdowns and cascading submenus beside their anchors.

pub module

import ./geometry

pub type Coordinate = geometry.Coordinate
pub type Length = geometry.Length
pub type Extent = geometry.Extent
pub type Rect = geometry.Rect
