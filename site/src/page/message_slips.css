.notice, .offers { outline: none }

.toast {
  display: flex;
  align-items: center;
  gap: 6px;
  width: auto;
  min-height: 0;
  margin: 0;
  padding: 0 4px 0 10px;
  color: var(--paper);
  line-height: 1.15;
}

.toast span { flex: 1 }

/* A notice takes the title's place, in the top margin that rings.stet keeps free. Its sizes are in
   pixels too, so that it can't outgrow that. */
.notice {
  position: absolute;
  inset: 0 0 auto;
  z-index: 1;
  container-type: inline-size;
  display: flex;
  justify-content: center;
  height: var(--top-margin);
  padding: 2px 4px 1px;
  pointer-events: none;
}

.notice .toast {
  border: 1px solid var(--brass);
  border-radius: 6px;
  background: var(--walnut);
  box-shadow: none;
  font-size: clamp(11px, 4cqi, 15px);
  pointer-events: auto;
}

.notice button { width: 28px; height: 28px; min-height: 0 }
.notice .good-news { background: #2c3c1c }

/* The offers take their room from the diary, or have a row under the window if that's shut. */
.offers { flex: none; max-height: min(8.25rem, 25dvh); overflow-y: auto }

.offers .toast {
  min-height: 2.6rem;
  border: 0;
  border-top: 1px solid #5c4020;
  border-radius: 0;
  background: #3a2418;
  box-shadow: none;
  font-size: 0.875rem;
}
