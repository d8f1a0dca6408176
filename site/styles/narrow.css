/* On a narrow screen the page scrolls, and the selected file's details stay along the bottom. */
@media (width < 960px) {
  .app { height: auto }
  .top, .summary, .toolbar { flex-wrap: wrap }
  .top h1 { margin-right: auto }
  .top > p { display: none }
  .toolbar { row-gap: 12px }
  .change-list { justify-content: start; max-height: 30dvh }
  .chart { flex: none; max-height: 80dvh }
  .readout { order: 1; width: 100%; height: 32px }
  .inspector { height: auto }
  .inspector.has-file { position: sticky; bottom: 0; z-index: 3; max-height: 45dvh; border-top: 1px solid var(--border); box-shadow: 0 -6px 20px #0002 }
}

@media (width < 600px) {
  .top h1 { width: 100% }
  .top > button { flex: 1 }
  .summary dl { display: grid; grid-template-columns: 1fr 1fr; column-gap: 12px; width: 100% }
  .figure { white-space: normal }
  .figure dd { font-size: 17px }
  .figure .was { font-size: 12px }
  .chart { --gutter: 8.5rem }
  .file .size, .file .choose > svg, .ruler .gutter :last-child { display: none }
  .file .choose:has(.fix-mark) { gap: 2px }
  .zoom { flex: initial; flex-wrap: wrap; margin-left: 0 }
  .column-guide { grid-template-columns: 1fr }
}
