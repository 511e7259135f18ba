@import "stet/look";

@palette { color: #6aa8ff }

body { background: #0e0c2c }
canvas { width: 640px; aspect-ratio: 1 }
