.app { display: flex; flex-direction: column; height: 100dvh; font-variant-numeric: tabular-nums }
.app > main { flex: 1; min-height: 0 }

.top { display: flex; align-items: center; gap: 8px 12px; padding: 8px 16px; border-bottom: 1px solid var(--border) }
.top h1 { display: flex; align-items: center; gap: 8px; margin: 0; font-size: 1rem; white-space: nowrap }
.top h1 svg { box-sizing: content-box; padding: 5px; border-radius: 7px; background: var(--transfer); color: var(--background) }

.summary { display: flex; align-items: center; gap: 8px 32px; padding: 10px 16px; border-bottom: 1px solid var(--border); outline: none }
.summary dl { display: flex; flex-wrap: wrap; gap: 8px 36px; margin: 0 }
.summary:has(.caveat) { flex-wrap: wrap }
.caveat { width: 100%; max-width: none; margin: -4px 0 0; font-size: 12px }
.figure { white-space: nowrap }
.figure dt { margin: 0; color: var(--muted-foreground); font-size: 12px }
.figure dd { margin: 0; font-size: 22px; font-weight: 650; line-height: 28px }
.figure .was { color: var(--muted-foreground); font-size: 14px; font-weight: 400; line-height: 1 }
.figure dt .change { margin-left: 4px; font-weight: 600 }
.better .change { color: var(--estimate) }
.worse .change { color: var(--destructive) }
.change-list { display: flex; flex: 1 1 12rem; flex-wrap: wrap; align-items: center; justify-content: end; gap: 4px 6px; min-height: 32px; max-height: 6.5rem; overflow: auto; font-size: 13px }
.change-list s { max-width: 12rem; overflow: hidden; text-overflow: ellipsis }
.change-list strong { color: var(--warning) }
.fix { max-width: 100% }
.fix span { overflow: hidden; text-overflow: ellipsis; white-space: nowrap }
.fix svg:first-child { color: var(--estimate) }
.fix.gone, .fix.gone svg { color: var(--muted-foreground) }

.stage { display: flex; flex-direction: column; height: 100%; min-width: 0 }
.top > p { flex: 1; min-width: 0; margin: 0; overflow: hidden; color: var(--muted-foreground); font-size: 13px; text-overflow: ellipsis; white-space: nowrap }
.sources [role^=menuitem] { padding-block: 6px }
.sources small { display: block; color: var(--muted-foreground) }

.editor { --code-min-height: 11rem; --code-max-height: 36vh; width: min(54rem, 100vw - 24px); max-width: none }
.editor form { grid-template-columns: minmax(0, 1fr); max-width: none }
.column-guide { display: grid; grid-template-columns: auto 1fr; gap: 4px 16px; margin: 0; padding-top: 12px; border-top: 1px solid var(--border); font-size: 12.5px }
.column-guide dt { margin: 0; color: var(--foreground); font-family: var(--font-mono, monospace); font-size: 12px }
.column-guide dd { margin: 0; color: var(--muted-foreground) }

.toolbar { display: flex; align-items: center; gap: 4px 12px; min-height: 40px; padding: 6px 8px }
.zoom { display: flex; flex: none; align-items: center; gap: 2px; margin-left: auto }
.help p { margin: 0 0 12px }
.readout { display: flex; align-items: center; gap: 2px; min-width: 0; padding-left: 8px; color: var(--muted-foreground); font-size: 13px }
/* The readout never makes the toolbar taller, which would move the chart under a drag. */
.readout p { max-height: 30px; margin: -4px 4px; overflow: hidden; line-height: 15px }
.readout strong { color: var(--foreground) }

.toolbar [role=tablist] { flex: none; margin: -6px 0 -6px 8px; border: 0; box-shadow: none }
.display { display: flex; flex: 1; flex-direction: column; min-height: 0; margin: 0; padding: 0 }
.numbers { display: flex; flex-direction: column; gap: 10px; min-height: 0; padding: 10px 16px; border-top: 1px solid var(--border) }
.numbers > :first-child { flex: none }
.numbers > :last-child { min-height: 0; max-height: 80dvh }
.numbers td { padding-block: 4px; font-size: 13px }
.numbers .link { display: block; max-width: 14rem; overflow: hidden; text-overflow: ellipsis }
.numbers small { display: block; font-size: 11px; color: var(--muted-foreground) }
.numbers .fix-mark { margin-left: 4px; vertical-align: -2px }
