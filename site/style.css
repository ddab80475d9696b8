@import "stet/look";

@palette { color: #c9331f; gray: warm }

canvas { display: block; width: 100%; aspect-ratio: 1.6; }
