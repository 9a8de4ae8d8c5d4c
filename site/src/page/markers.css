.markers { outline: none }

/* Where markers overlap, every ring is in front of every name, and both are in front of the unseen
   margins. That takes depth, since a z-index can't reach outside a marker that's translated. */
.markers, .marker { transform-style: preserve-3d }

/* A marker is translated to the middle of its ring. Its sizes come from rings.stet. */
.marker {
  position: absolute;
  top: calc(-1 * var(--marker-above));
  left: calc(-1 * var(--marker-beside));
  width: calc(2 * var(--marker-beside));
  height: calc(var(--marker-above) + var(--ring-lift) - 2px);
  min-height: 0;
  padding: 0;
  background: none;
  cursor: pointer;
  transition: none;
}

/* Fading the marker as a whole would flatten it. */
.marker::before, .marker::after, .marker.noted span { animation: appear 0.7s }

@keyframes appear { from { opacity: 0 } }

.marker::before, .marker::after { content: ""; position: absolute; box-sizing: border-box }

/* This is the ring, whose outermost pixel is its shadow. */
.marker::before {
  top: calc(var(--marker-above) - var(--ring-radius) + 1px);
  left: calc(var(--marker-beside) - var(--ring-radius) + 1px);
  translate: 0 0 2px;
  width: calc(2 * var(--ring-radius) - 2px);
  height: calc(2 * var(--ring-radius) - 2px);
  border: 2px solid #fffdf4;
  border-radius: 50%;
  background: #22140e59;
  box-shadow: 0 0 0 1px #22140e80;
}

/* This is its stalk, which points down at the landmark. */
.marker::after {
  top: calc(var(--marker-above) + var(--ring-radius) - 1px);
  bottom: 2px;
  left: calc(var(--marker-beside) - 0.5px);
  width: 1px;
  background: #fffdf4;
  box-shadow: 0 0 1px #000;
}

.marker.noted::before, .marker:hover::before { background: #c8402c }

/* --x and --y lead from the middle of the ring to the name's top left corner. */
.marker span {
  position: absolute;
  top: var(--marker-above);
  left: var(--marker-beside);
  translate: var(--x) var(--y) 1px;
  padding: 0.1rem 0.5rem;
  border-radius: 0.2rem;
  background: var(--paper);
  color: var(--ink);
  font: italic 0.9rem var(--serif);
  white-space: nowrap;
}

/* A name has a tail, on whichever edge is nearest its ring, that points to it. */
.marker span::before {
  content: "";
  position: absolute;
  z-index: -1;
  top: clamp(0px, -1 * var(--y), 100%);
  left: clamp(0px, -1 * var(--x), 100%);
  width: 8px;
  height: 8px;
  margin: -4px;
  rotate: 45deg;
  background: inherit;
}

.left-out { visibility: hidden }
.marker:hover, .marker:focus-visible { z-index: 1 }
.marker:not(.noted, :hover, :focus-visible) span { display: none }

.hint {
  position: absolute;
  bottom: 18%;
  left: 50%;
  translate: -50% 0;
  width: max-content;
  max-width: 72%;
  padding: 0.4rem 1rem;
  border-radius: 1.1rem;
  background: #22140ec4;
  color: var(--paper);
  font: italic 1.05rem var(--serif);
  text-align: center;
  text-wrap: balance;
  pointer-events: none;
}
