@import "stet/look";

/* The build works out the page's colors from this one. `stet doc PAGE-PARTS.look` has the other settings, and the classes. */
@palette { color: #2a5bd7 }

.face { width: 1100px }
.stitches { fill: none; stroke-width: 70; stroke-dasharray: 22 190 }
