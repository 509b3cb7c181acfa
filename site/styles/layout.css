.app { display: grid; grid-template: auto minmax(0, 1fr) / minmax(0, 1fr); height: 100dvh }

.top {
  display: flex;
  align-items: center;
  gap: 0.5rem 1.5rem;
  padding: 0.5rem 1rem;
  background: var(--night);
  color: #f6efdd;
}

.top h1 { display: flex; align-items: center; gap: 0.6rem; margin: 0; font-size: 1.25rem; font-weight: 500; color: inherit }

.top [role="tablist"] { flex: none; margin: 0; border: 0; box-shadow: none }
.top [role="tab"], .top > .row > button { color: #f6efdd; background: none }
.top [role="tab"][aria-selected="true"] { color: #e9c46a }
.top > .row > button:hover:enabled { background: rgb(255 255 255 / 0.12) }
.top h1 svg { flex: none; color: #e9c46a }
.top > :is(.row, [role="tablist"]) > :focus-visible { outline-color: #e9c46a }
.top dialog { color: var(--foreground) }
.top > .row { flex-wrap: nowrap; gap: 0.25rem }

.app > main { min-height: 0; margin: 0; padding: 0 }
.app [role="tabpanel"] { height: 100%; margin: 0; padding: 0 }
.mode-plan { display: grid; grid-template: minmax(0, 1fr) / auto minmax(0, 1fr) 22rem }
.mode-sheet { overflow-y: auto; background: var(--table) }
.stage { position: relative; min-height: 0; overflow: hidden; background: var(--table) }
.plan { position: absolute; inset: 0; width: 100%; height: 100%; touch-action: none; user-select: none }
.side { overflow-y: auto; border-left: 1px solid var(--border); background: var(--background) }

.hint, .instructions, .zoom { position: absolute; bottom: 0.6rem; border: 1px solid var(--border); border-radius: var(--radius); background: var(--background) }
.hint, .instructions { left: 0.6rem; max-width: calc(100% - 9.5rem); margin: 0; padding: 0.35rem 0.7rem; font-size: 0.87rem; pointer-events: none }
.zoom { right: 0.6rem; display: flex }

.tools { display: flex; flex-direction: column; gap: 2px; padding: 0.4rem; overflow: auto; border-right: 1px solid var(--border) }

.tools button {
  display: grid;
  flex: none;
  justify-items: center;
  gap: 0.15rem;
  min-width: 3.9rem;
  padding: 0.5rem 0.25rem;
  border-radius: var(--radius);
  font-size: 0.78rem;
}

.tools svg { width: 1.35rem; height: 1.35rem; color: var(--group, inherit) }
.tools button:hover { background: var(--table) }
.tools button[aria-pressed="true"] { background: var(--group, var(--primary)); color: var(--primary-foreground) }
.tools button[aria-pressed="true"] svg { color: inherit }

.instructions { display: flex; flex-wrap: wrap; align-items: center; gap: 0.3rem 0.6rem }
.instructions p { margin: 0 }
.instructions button { pointer-events: auto }
