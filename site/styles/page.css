.app { display: flex; flex-direction: column; height: 100dvh; font-variant-numeric: tabular-nums }
.app > main { flex: 1; min-height: 0 }

.top { display: flex; align-items: center; gap: 8px 12px; padding: 8px 16px; border-bottom: 1px solid var(--border) }
.top h1 { display: flex; align-items: center; gap: 8px; margin: 0; font-size: 1rem; white-space: nowrap }
.top h1 svg { box-sizing: content-box; padding: 5px; border-radius: 7px; background: var(--transfer); color: var(--background) }

.stage { display: flex; flex-direction: column; height: 100%; min-width: 0 }
