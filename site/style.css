@import "stet/look";

@palette { color: #46d5e8; gray: cool }

canvas { display: block; width: 100%; }
