@import "stet/look";

@palette { color: #d9a94e; gray: warm }

.scene { display: block; width: 100%; aspect-ratio: 960 / 500 }
