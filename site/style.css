@import "stet/look";

@palette { color: #1f6b57; gray: warm }

.stage { height: 100dvh; background: #bfe0d4 }
.stage svg { width: 100%; height: 100%; overflow: visible }
