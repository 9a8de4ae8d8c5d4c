.plate-rail { flex: none; outline: none }

/* It has room for two lines, so the window keeps its size as "hidden" comes and goes. */
.plate {
  display: flex;
  align-items: center;
  gap: 0.5rem;
  max-width: var(--diary-width);
  min-height: 2.4rem;
  margin: 2px auto;
  padding: 0 4px 0 10px;
  border-radius: 0.25rem;
  background: linear-gradient(#e8c47c, #c49848);
  color: #2c1c0c;
  font: 0.92rem / 1.15 var(--serif);
}

p { flex: 1; margin: 0 }
em { padding: 0 0.35rem; border: 1px solid; border-radius: 0.2rem; font-size: 0.8rem }
button, button:hover { border-color: transparent; background: var(--walnut); color: var(--paper) }
button:focus-visible { outline-color: var(--walnut) }
