.sheet { height: 408px; cursor: pointer }
