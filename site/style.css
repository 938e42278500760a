@import "stet/look";

@palette { color: #1f6b57; gray: warm }

.stage { position: relative; height: 100dvh; overflow: hidden }
.stage > svg { position: absolute; inset: 0; width: 100%; height: 100%; overflow: visible }
