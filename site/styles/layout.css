.app { display: grid; grid-template: auto minmax(0, 1fr) / minmax(0, 1fr); height: 100dvh }

.top {
  display: flex;
  align-items: center;
  gap: 0.5rem 1.5rem;
  padding: 0.5rem 1rem;
  background: var(--night);
  color: #f6efdd;
}

.top h1 { display: flex; align-items: center; gap: 0.6rem; margin: 0; font-size: 1.25rem; font-weight: 500; color: inherit }

.workspace { display: grid; grid-template: minmax(0, 1fr) / minmax(0, 1fr) 22rem; min-height: 0 }
.stage { position: relative; min-height: 0; overflow: hidden; background: var(--table) }
.plan { position: absolute; inset: 0; width: 100%; height: 100%; touch-action: none; user-select: none }
.side { overflow-y: auto; border-left: 1px solid var(--border); background: var(--background) }

.hint, .zoom { position: absolute; bottom: 0.6rem; border: 1px solid var(--border); border-radius: var(--radius); background: var(--background) }
.hint { left: 0.6rem; max-width: calc(100% - 9.5rem); margin: 0; padding: 0.35rem 0.7rem; font-size: 0.87rem; pointer-events: none }
.zoom { right: 0.6rem; display: flex }
