.markers { outline: none }

/* Where markers overlap, every ring is in front of every name, and both are in front of the unseen
   margins. That takes depth, since a z-index can't reach outside a marker that's translated. */
.markers, .marker { transform-style: preserve-3d }

/* A marker's bottom middle is on the top of its landmark. */
.marker {
  position: absolute;
  top: -40px;
  left: -16px;
  width: 32px;
  height: 38px;
  min-height: 0;
  padding: 0;
  background: none;
  cursor: pointer;
  transition: none;
}

/* Fading the marker as a whole would flatten it. */
.marker::before, .marker::after, .marker.noted span { animation: appear 0.7s }

@keyframes appear { from { opacity: 0 } }

.marker::before, .marker::after { content: ""; position: absolute; box-sizing: border-box }

.marker::before {
  top: 13px;
  left: 9px;
  translate: 0 0 2px;
  width: 14px;
  height: 14px;
  border: 2px solid #fffdf4;
  border-radius: 50%;
  background: #22140e59;
  box-shadow: 0 0 0 1px #22140e80;
}

.marker::after { top: 27px; left: 15.5px; width: 1px; height: 9px; background: #fffdf4; box-shadow: 0 0 1px #000 }
.marker.noted::before, .marker:hover::before { background: #c8402c }

/* --x and --y lead from the middle of the ring to the name's top left corner. */
.marker span {
  position: absolute;
  top: 20px;
  left: 16px;
  translate: var(--x) var(--y) 1px;
  padding: 0.1rem 0.5rem;
  border-radius: 0.2rem;
  background: var(--paper);
  color: var(--ink);
  font: italic 0.9rem var(--serif);
  white-space: nowrap;
}

/* A name has a tail, on whichever edge is nearest its ring, that points to it. */
.marker span::before {
  content: "";
  position: absolute;
  z-index: -1;
  top: clamp(0px, -1 * var(--y), 100%);
  left: clamp(0px, -1 * var(--x), 100%);
  width: 8px;
  height: 8px;
  margin: -4px;
  rotate: 45deg;
  background: inherit;
}

.left-out { visibility: hidden }
.marker:hover, .marker:focus-visible { z-index: 1 }
.marker:not(.noted, :hover, :focus-visible) span { display: none }

.hint {
  position: absolute;
  bottom: 18%;
  left: 50%;
  translate: -50% 0;
  width: max-content;
  max-width: 72%;
  padding: 0.4rem 1rem;
  border-radius: 1.1rem;
  background: #22140ec4;
  color: var(--paper);
  font: italic 1.05rem var(--serif);
  text-align: center;
  text-wrap: balance;
  pointer-events: none;
}
