@import "stet/look";

@palette { color: #d9a441; gray: warm }

.carriage { display: grid; height: 100dvh }
.pane { position: relative; overflow: hidden }
.pane canvas { position: absolute; inset: 0; width: 100%; height: 100% }
