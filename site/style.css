@import "stet/look";
@import "./styles/page.css";
@import "./styles/chart.css";
@import "./styles/inspector.css";
@import "./styles/narrow.css";

@palette { color: #2f5d9e; gray: cool; buttons: ink }

/* Color is kept for what the chart is about: the three waits, the paint and the estimate. */
:root {
  --font-size: 14px;
  --discovery: light-dark(#d08700, #e7ad3c);
  --discovery-ink: light-dark(#855400, #f0c56f);
  --queue: light-dark(#e0435f, #f2718a);
  --queue-ink: light-dark(#9d1534, #ffc2cd);
  --setup: light-dark(#8657e0, #ab8bf5);
  --setup-ink: light-dark(#4d249e, #e0d3ff);
  --server: light-dark(#aec3de, #425b7e);
  --transfer: light-dark(#2f5d9e, #7faaea);
  --estimate: light-dark(#0b8060, #3fd3a5);
  --paint: var(--foreground);
}
