@import "stet/look";

@palette { color: #2f7d3b; gray: warm }

/* Whoever cuts a patch has one color, on the map and everywhere else. */
.mower-0 { --owner: #7fb862 }
.mower-1 { --owner: #f0c948 }
.mower-2 { --owner: #9a7bd1 }
.mower-3 { --owner: #3f83c9 }
.mower-4 { --owner: #2a8c7c }
.mower-5 { --owner: #eea0c4 }
.by-hand { --owner: #d9352b }
