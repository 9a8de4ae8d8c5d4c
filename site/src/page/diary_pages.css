.diary {
  display: flex;
  flex-direction: column;
  flex: auto;
  overflow-y: auto;
  padding: 0 1.1rem 1rem;
  outline: none;
  background: var(--paper);
  color: var(--ink);
  font-family: var(--serif);
}

header { display: flex; align-items: center; justify-content: space-between; padding: 0.6rem 0 }
h2 { margin: 0; font-size: 1.45rem; font-style: italic; font-weight: 400 }
.blank { margin-top: 1rem; font-size: 1.05rem; font-style: italic }

article {
  display: grid;
  grid-template-columns: 1.6rem 1fr auto;
  align-items: center;
  padding: 0.6rem 0 0.75rem;
  border-top: 1px solid #d8c8a4;
}

.pin-number {
  width: 1.2rem;
  border-radius: 50%;
  background: #c8402c;
  color: white;
  font: 600 0.72rem / 1.2rem var(--font-sans);
  text-align: center;
}

h3 { margin: 0; font-size: 1.15rem }
.caption, .where, ol { grid-column: 1 / -1; margin: 0 }
.caption { color: #6c5840; font-size: 0.9rem; font-style: italic }
.where { display: flex; align-items: center; gap: 0.5rem; padding-top: 0.2rem }
.now { flex: 1; margin: 0; font-size: 0.92rem; font-weight: 600 }
.where button { font-family: var(--font-sans) }
.where [aria-current="true"] { background: var(--brass) }
ol { padding: 0.3rem 0 0; list-style: none }
li { display: grid; grid-template-columns: 4.7rem 1fr; margin: 0; font-size: 0.92rem }
li b { color: #6c5840; font-weight: 400 }
.arrival span { color: #9c2c20; font-weight: 600 }

.count { min-width: 1.3rem; border-radius: 0.7rem; background: var(--walnut); color: var(--paper); font-size: 0.8rem }
