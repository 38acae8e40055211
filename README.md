# popover
Positions tooltips, dropdowns and cascading submenus beside their anchors. SPEC.md describes it.
