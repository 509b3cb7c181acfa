.app { display: grid; grid-template: auto minmax(0, 1fr) / minmax(0, 1fr); height: 100dvh }

.top {
  display: flex;
  align-items: center;
  gap: 0.5rem 1.5rem;
  padding: 0.5rem 1rem;
  background: var(--night);
  color: #f6efdd;
}

.top h1 { display: flex; align-items: center; gap: 0.6rem; margin: 0; font-size: 1.25rem; font-weight: 500; color: inherit }

.top [role="tablist"] { --foreground: #e9c46a; flex: none; margin: 0; border: 0; box-shadow: none }
.top [role="tab"], .top > .row > button { color: #f6efdd; background: none }
.top [role="tab"][aria-selected="true"] { color: #e9c46a }
.top > .row > button:hover:enabled { background: rgb(255 255 255 / 0.12) }
.top h1 svg { flex: none; color: #e9c46a }
.top > :is(.row, [role="tablist"]) > :focus-visible { outline-color: #e9c46a }
.top dialog { color: var(--foreground) }
.top > .row { flex-wrap: nowrap; gap: 0.25rem }

.app > main { min-height: 0; margin: 0; padding: 0 }
.app [role="tabpanel"] { height: 100%; margin: 0; padding: 0 }
.mode-plan { display: grid; grid-template: minmax(0, 1fr) / auto minmax(0, 1fr) 22rem }
.mode-sheet { overflow-y: auto; background: var(--table) }
.stage { position: relative; min-height: 0; background: var(--table) }
.plan { position: absolute; inset: 0; width: 100%; height: 100%; touch-action: none; user-select: none }
.side { overflow-y: auto; border-left: 1px solid var(--border); background: var(--background) }

.hint, .instructions, .zoom { position: absolute; bottom: 0.6rem; border: 1px solid var(--border); border-radius: var(--radius); background: var(--background) }
.hint, .instructions { left: 0.6rem; max-width: calc(100% - 9.5rem); margin: 0; padding: 0.35rem 0.7rem; font-size: 0.87rem; pointer-events: none }
.zoom { right: 0.6rem; display: flex }

.tools { display: flex; flex-direction: column; gap: 2px; padding: 0.4rem; overflow: auto; border-right: 1px solid var(--border) }

.tools button {
  display: grid;
  flex: none;
  justify-items: center;
  gap: 0.15rem;
  min-width: 3.9rem;
  padding: 0.5rem 0.25rem;
  border-radius: var(--radius);
  font-size: 0.78rem;
}

.tools svg { width: 1.35rem; height: 1.35rem; color: var(--group, inherit) }
.tools button:hover { background: var(--table) }
.tools button[aria-pressed="true"] { background: var(--group, var(--primary)); color: var(--primary-foreground) }
.tools button[aria-pressed="true"] svg { color: inherit }

.instructions { display: flex; flex-wrap: wrap; align-items: center; gap: 0.3rem 0.6rem }
.instructions p { margin: 0 }
.instructions button { pointer-events: auto }

/* On a narrow screen the tools go across the top, and the panels scroll under the plan. */
@media screen and (max-width: 60rem) {
  .mode-plan { grid-template: auto minmax(0, 11fr) minmax(0, 9fr) / minmax(0, 1fr) }
  .tools { flex-direction: row; gap: 0; padding: 0.2rem; border-right: 0; border-bottom: 1px solid var(--border) }
  .tools button { flex: 1 1 0; min-width: 0; padding: 0.35rem 0; font-size: clamp(0.6rem, 2.5vw, 0.78rem) }
  .side { border-left: 0; border-top: 1px solid var(--border) }
  .zoom { top: 0.4rem; right: 0.4rem; bottom: auto }
  .hint { left: 0.4rem; bottom: 0.4rem; max-width: calc(100% - 0.8rem); font-size: 0.8rem }
  .instructions { inset: 100% 0 auto; z-index: 1; max-width: none; border-radius: 0; box-shadow: 0 4px 10px rgb(0 0 0 / 0.15); pointer-events: auto }
  .hint.idle { display: none }
}

@media screen and (max-width: 48rem) {
  .top { flex-wrap: wrap; gap: 0 0.5rem; padding: 0.4rem 0.25rem 0 0.75rem }
  .top h1 { width: 100%; font-size: 1.05rem }
  .top > .row { gap: 0 }
  .top > .row > button { min-width: 2.2rem; padding-inline: 0.3rem }
  .top > .row > .icon { width: 2.2rem }
}

/* A finger can pinch, so it needs only the button that shows it all. */
@media (pointer: coarse) and (max-width: 60rem) {
  .zoom > :not(:last-child) { display: none }
}
