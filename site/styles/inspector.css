.inspector { display: flex; flex-direction: column; gap: 16px; height: 100%; padding: 14px 16px 20px; overflow: auto; outline: none; background: var(--sidebar); font-size: 13px; overflow-wrap: anywhere }
.inspector :is(h2, h3, p, ul) { margin: 0 }
.inspector header { display: grid; grid-template-columns: 1fr auto; align-items: center }
.inspector header p { grid-column: 1 / -1; color: var(--muted-foreground) }
.inspector .address { max-height: 4.5em; overflow: auto; font-size: 12px }
.inspector h2 { font-size: 17px }
.inspector h3 { color: var(--muted-foreground); font-size: 12px; font-weight: 500; letter-spacing: 0 }
.inspector section { display: grid; gap: 8px; padding-top: 12px; border-top: 1px solid var(--border) }
.inspector .link { font-size: inherit; text-align: start; white-space: normal }

.phase { display: flex; align-items: center; gap: 8px; font-weight: 600 }
.phase b { margin-left: auto; white-space: nowrap }
.explained p { padding-left: 28px }
.fate { padding: 8px 10px; border-radius: 6px; background: color-mix(in srgb, var(--estimate) 14%, transparent) }

.fixes .row { --gap: 6px }
.fixes .row button { max-width: 100%; height: auto; text-align: start; white-space: normal }
.fixes [aria-pressed=true] { border-color: var(--estimate); background: color-mix(in srgb, var(--estimate) 14%, transparent) }
.shrink { display: grid; grid-template-columns: minmax(0, 1fr) auto; align-items: center; gap: 6px }
.shrink p { grid-column: 1 / -1 }

.file-list { display: flex; flex-wrap: wrap; gap: 2px 12px; padding: 0; list-style: none }
.file-list li { margin: 0 }
.chain { column-gap: 5px }
.chain li:not(:last-child)::after { content: "→"; margin-left: 5px; color: var(--muted-foreground) }

.notes { flex: none; padding: 8px 10px; border: 0; border-radius: 6px; background: var(--warning-soft) }
.notes summary { padding: 0; color: var(--warning) }
.notes ul { padding: 4px 0 0 16px }

.suggestion { display: flex; flex-wrap: wrap; justify-content: start; gap: 0 12px; width: 100%; padding: 6px 10px; border: 1px solid var(--border); border-radius: 7px; background: var(--card); color: var(--muted-foreground); font-size: 12px; text-align: start }
.suggestion strong { display: flex; align-items: center; justify-content: space-between; width: 100%; color: var(--foreground); font-size: 13px; white-space: normal }
.suggestion svg { flex: none; width: 14px; height: 14px; color: var(--muted-foreground) }
.suggestion:is(:hover, [aria-pressed=true]) { border-color: var(--estimate) }
.suggested-strike[aria-pressed=true] strong { text-decoration: line-through }
.suggested-fix[aria-pressed=true] { background: color-mix(in srgb, var(--estimate) 14%, var(--card)) }
