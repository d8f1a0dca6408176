.chart { --gutter: 15.5rem; display: flex; flex: 1; flex-direction: column; min-height: 0; overflow: hidden auto; border-block: 1px solid var(--border); scroll-padding-block: 60px 80px }
.band { display: grid; flex: none; grid-template-columns: var(--gutter) minmax(0, 1fr); background: var(--background) }
.gutter { margin: 0; padding: 0; border-right: 1px solid var(--border); list-style: none }
.plot { position: relative; overflow: clip; cursor: crosshair; touch-action: pan-y; user-select: none }
.ruler .plot { cursor: grab }
.drawing { position: relative; height: 100% }

/* The ruler */
.ruler { position: sticky; top: 0; z-index: 2; height: 56px; border-bottom: 1px solid var(--border); color: var(--muted-foreground); font-size: 11px }
.ruler .gutter { display: flex; align-items: end; justify-content: space-between; padding: 0 10px 3px 16px }
.tick { position: absolute; bottom: 3px; padding-left: 4px; white-space: nowrap }

/* Lines run through all three bands, and have a flag only in the ruler. */
.line { position: absolute; inset-block: 0; border-left: 1.5px solid var(--line); pointer-events: none }
.line.grid { border-left: 1px solid color-mix(in srgb, var(--border) 65%, transparent) }
.ruler .line.grid { top: 38px }
.line.paint { --line: var(--paint) }
.flag { display: none }
.ruler .flag { display: block; position: absolute; top: 0; left: -1px; padding: 0 7px; line-height: 18px; border-radius: 0 4px 4px 0; background: var(--line); color: var(--background); font-weight: 600; white-space: nowrap }
.ruler .flipped .flag { right: 0; left: auto; border-radius: 4px 0 0 4px }

/* The rows. Their height is also `row_pixels` in plot_pointers.stet. */
.downloads { --bar-top: 4px; flex: 1 0 auto }
.file, .track { height: 26px; margin: 0; background: var(--row) }
.file { display: flex; align-items: center; gap: 6px; padding: 0 10px 0 8px; font-size: 12.5px }
.file .choose { display: flex; flex: 1; align-items: center; justify-content: start; gap: 6px; min-width: 0; height: 100%; min-height: 0; padding: 0; background: none; outline-offset: -2px }
:is(.file, .track):hover { --row: color-mix(in srgb, var(--transfer) 6%, transparent) }
:is(.file, .track).selected { --row: color-mix(in srgb, var(--transfer) 14%, transparent) }
.file.selected .name { font-weight: 600 }
.file svg { flex: none; width: 14px; height: 14px; color: var(--muted-foreground) }
.file .name { overflow: hidden; text-overflow: ellipsis; white-space: nowrap }
.file .size { margin-left: auto; color: var(--muted-foreground); font-size: 11px; white-space: nowrap }
.blocker { flex: none; width: 6px; height: 6px; background: var(--paint); rotate: 45deg }
.fix-mark { display: inline-flex; flex: none }
.app .fix-mark svg { width: 13px; height: 13px; color: var(--estimate) }
.strike { display: grid; flex: none; place-items: center; width: 24px; height: 22px; min-height: 0; padding: 0; border: 1px solid var(--border); border-radius: 5px }
.strike:hover { border-color: var(--foreground) }
.strike[aria-pressed=true] { border-color: transparent; background: var(--foreground) }
.strike[aria-pressed=true] svg { color: var(--background) }
.file.removed :is(.name, .size) { color: var(--muted-foreground); text-decoration: line-through }

.track { position: relative }
.bar { position: absolute; top: var(--bar-top); height: 15px; min-width: 1px }
.wait { display: flex; align-items: center; justify-content: center; overflow: hidden; font-size: 10.5px; line-height: 1; white-space: nowrap }

.discovery { --cause: var(--discovery); --ink: var(--discovery-ink) }
.queue { --cause: var(--queue); --ink: var(--queue-ink) }
.setup { --cause: var(--setup); --ink: var(--setup-ink) }
.wait { color: var(--ink) }
:is(.bar, .swatch).discovery { border-right: 2px solid var(--cause); background: repeating-linear-gradient(90deg, var(--cause) 0 2px, transparent 2px 5px) center / 100% 2px no-repeat }
.bar.discovery { justify-content: end }
.bar.discovery span { padding: 1px 4px; border-radius: 3px; background: var(--background) }
:is(.bar, .swatch).queue { background: repeating-linear-gradient(135deg, color-mix(in srgb, var(--cause) 30%, var(--background)) 0 3px, color-mix(in srgb, var(--cause) 16%, var(--background)) 3px 6px) }
:is(.bar, .swatch).setup { background: color-mix(in srgb, var(--cause) 36%, var(--background)) }
:is(.bar, .swatch).server { background: var(--server) }
:is(.bar, .swatch).transfer { border-radius: 0 3px 3px 0; background: var(--transfer) }

/* The estimate is drawn first and lower, so that it shows from behind the recorded bar. That moves up
   to make room, so that its labels end above the estimate. */
.downloads.estimating { --bar-top: 1px }
:is(.bar, .swatch).estimated { border: 1px solid var(--estimate); border-radius: 3px; background: color-mix(in srgb, var(--estimate) 28%, var(--background)) }
.bar.estimated { top: 15px; height: 10px }
.track.removed .bar { opacity: 0.3; filter: grayscale(1) }
.line.estimated-paint { --line: var(--estimate); border-left-style: dashed }
.ruler .estimated-paint { top: 19px }
.strip .estimated { fill: color-mix(in srgb, var(--estimate) 28%, transparent); stroke: var(--estimate) }

/* A bar that goes on past the edge mustn't look as if it ended there. */
.track .bar.runs-on { border-right: 0; border-radius: 0 }

.connector { position: absolute; margin: calc(var(--bar-top) + 7px) 0 0 -2px; border-left: 2px solid var(--discovery); pointer-events: none }
.connector::before { content: ""; position: absolute; top: -4px; left: -5px; width: 8px; height: 8px; border-radius: 50%; background: var(--discovery) }
.bar.measured { top: 0; height: 100%; border-inline: 1px solid var(--transfer); background: color-mix(in srgb, var(--transfer) 13%, transparent); pointer-events: none }

/* The bandwidth strip */
.strip { position: sticky; bottom: 0; z-index: 2; height: 76px; border-top: 1px solid var(--border) }
.strip .gutter { display: flex; flex-direction: column; justify-content: center; padding: 0 10px 0 16px; font-size: 12px }
.strip .gutter span, .strip p { color: var(--muted-foreground) }
.strip svg { position: absolute; bottom: 0; width: 100%; height: 68px }
.strip p { margin: 0; padding: 26px 16px }
.strip polygon { stroke-width: 1.25; vector-effect: non-scaling-stroke }
.strip .recorded { fill: color-mix(in srgb, var(--transfer) 35%, transparent); stroke: var(--transfer) }

.legend { display: flex; flex-wrap: wrap; gap: 4px 16px; margin: 0; padding: 8px 16px; color: var(--muted-foreground); font-size: 12px; list-style: none }
.legend li { display: flex; align-items: center; gap: 6px; margin: 0 }
.swatch { display: inline-block; flex: none; width: 20px; height: 11px }
