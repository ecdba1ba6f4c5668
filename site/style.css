@import "stet/look";

@palette { color: #e0a63c; gray: warm }

:root {
  --night: #0b1014;
}

body { background: var(--night) }

.temple { height: 100dvh; display: grid }
.stage { position: relative; overflow: hidden }
.stage canvas { position: absolute; inset: 0; width: 100%; height: 100% }
